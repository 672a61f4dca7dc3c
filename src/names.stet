// What counts as a name. That matters most for a little word, such as the "A" of "gate A", which
// can only be a blank or a subject if it's a name. Lessons and askers have different rules:
//
//   The question       In a lesson   In an asker's new subject
//   Is May in?         a name        a name
//   Is may in?         no            no           It has no capital.
//   May I?             no            no           It starts a sentence.
//   - May I?           no            a name       A lone dash comes first.
//   IS MAY IN?         no            a name       The question is all capitals.
//   Is An in?          no            a name       It isn't A, May or Will.
//   Can I come?        no            no           "I" always has a capital.
//
// A robot that's guessing only takes an asker's little word for a name if a blank had that very
// name. It then goes by the lessons' rule, or by the word's neighbour in that blank.
import unicode
import ./spans { Span }
import ./words { Question, Sentence, Word }

const little_names: Set<Text> = Set.of(["a", "may", "will"])

// A question, and the positions of the little words that are taken for names in it.
pub type Names { question: read Question, little: Set<Size> }

// Whether any word, little or not, has a capital that isn't there just to start a sentence.
pub fn is_written_as_name(text: [Word], at: Size) -> Bool {
  text[at].is_capitalized() and not words.starts_sentence(text, at)
}

// The rule for a lesson's question, as in "Where is gate A?" or "Is Will in?"
pub fn in_lesson(question: Question) -> Names {
  var little = Set<Size>()
  for at, word in question {
    if little_names.has(word.key) and word.is_capitalized() and not is_first_word(question, at) {
      little.add(at)
    }
  }

  if not little.is_empty() and is_all_capitals(question) { little.clear() }
  Names { question, little }
}

// The rule for an asker's new subject. A word says something unless it's a little word that isn't
// a name, so "May" does in "Is May free?"
pub fn says_something(question: Question, at: Size) -> Bool {
  not words.is_little(question, at)
    or (is_written_as_name(question, at) and question[at].key != "i")
}

// The rule for a guess at `question`, from a lesson whose `original` has its blanks at `copied`.
// The neighbour is what makes a name of the "a" in "is it gate a".
pub fn in_guess(question: Question, original: Question, copied: [Span]) -> Names {
  from question

  var little = Set<Size>()
  written = in_lesson(question).little
  for name in in_lesson(original).little {
    span = copied.first_where(each_span => each_span.has(name)) else continue
    for at, word in question {
      if word.key != original[name].key { continue }
      has_neighbour = [-1, 1].any(step => {
        span.has(name + step) and question.get(at + step)?.key == original[name + step].key
      })

      if has_neighbour or written.has(at) { little.add(at) }
    }
  }

  Names { question, little }
}

pub fn Names.can_be_copied(self, at: Size) -> Bool {
  @little.has(at) or not words.is_little(@question, at)
}

// Whether the sentence's word at `said` is a copy of the question's at `asked`. A little word is
// only a copy of a name, and only if it has a capital.
pub fn Names.is_copy(self, asked: Size, sentence: Sentence, said: Size) -> Bool {
  if @question.get(asked)?.key != sentence[said].key { return false }
  if not words.is_little(sentence, said) { return true }

  // "A porter" has nothing to do with "Mr. A. Smith".
  @little.has(asked)
    and sentence[said].is_capitalized()
    and not (words.is_initial(@question, asked) and words.starts_sentence(sentence, said))
}

// This looks past punctuation that stands alone, so a lesson's "- May I?" has no name. For
// `words.starts_sentence` it's the dash that starts the sentence, so an asker's "- May I?" has one.
// Using either in place of the other would change some replies.
fn is_first_word(text: [Word], at: Size) -> Bool {
  var start = at
  while not words.starts_sentence(text, start) {
    start -= 1
    if not text[start].key.is_empty() { return false }
  }

  true
}

fn is_all_capitals(question: Question) -> Bool {
  not question.any(word => word.spelling.chars.any(unicode.is_lower))
}
