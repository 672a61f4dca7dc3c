// Finds the words that a reply copies from its question.
import ./names { Names }
import ./spans { Span, one_word }
import ./words { Question, Sentence }

// The words at `said` in a reply's sentence are the ones at `asked` in its question.
pub data Blank { asked: Span, said: Span }

// Returns the blanks from left to right. Words whose keys are `fixed` aren't taken for copies.
pub fn find(question: Question, sentence: Sentence, fixed: Set<Text>) -> List<Blank> {
  its_names = names.in_lesson(question)
  var positions = Map<Text, List<Size>>()
  for at, word in question {
    if its_names.can_be_copied(at) and not fixed.has(word.key) {
      positions.get_or_insert(word.key, []).push(at)
    }
  }

  var found = List<Blank>(), done = 0
  for at, word in sentence {
    if at < done { continue }
    starts = positions.get(word.key) else continue

    // A word that's asked twice was copied from wherever the most words after it were.
    blank = starts
        .filter(start => its_names.is_copy(start, sentence, at))
        .map(start => copy_from(its_names, start, sentence, at, fixed))
        .max_by(each_blank => each_blank.said.end)
      else continue

    done = blank.said.end
    found.push(blank)
  }

  found
}

// The keys of the words that could make a blank.
pub fn copyable_keys(question: Question) -> Set<Text> {
  its_names = names.in_lesson(question)
  var keys = Set<Text>()
  for at, word in question {
    if its_names.can_be_copied(at) { keys.add(word.key) }
  }

  keys
}

// The blank that starts at these two words, and goes on for as long as the sentence is copying.
fn copy_from(
  its_names: Names,
  asked: Size,
  sentence: Sentence,
  said: Size,
  fixed: Set<Text>,
) -> Blank {
  var blank = Blank { asked: one_word(asked), said: one_word(said) }
  while sentence.get(blank.said.end) is some(next)
      and its_names.is_copy(blank.asked.end, sentence, blank.said.end)
      and not fixed.has(next.key)
      and not sentence[blank.said.end - 1].ends_phrase_before(next) {
    blank = Blank { asked: blank.asked.longer(), said: blank.said.longer() }
  }

  blank
}
