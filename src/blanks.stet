// Finds the words that a reply copies from its question, and swaps in another question's words.
import ./grafting { Draft, is_filled_from }
import ./names { Names }
import ./slips { Reading }
import ./spans { Graft, Span, one_word }
import ./words { Question, Sentence, Word }

// The words at `said` in a reply's sentence are the ones at `asked` in its question.
pub data Blank { asked: Span, said: Span }

// For a blank's words in a lesson's question, the words that replace them in another question.
pub type Swaps = Map<Span, Span>

// Returns the blanks from left to right. Words whose keys are `fixed` aren't taken for copies.
pub fn find(question: Question, sentence: Sentence, fixed: Set<Text>) -> List<Blank> {
  its_names = names.in_lesson(question)
  var positions = Map<Text, List<Size>>()
  for at, word in question {
    if its_names.can_be_copied(at) and not fixed.has(word.key) {
      positions.get_or_insert(word.key, []).push(at)
    }
  }

  var found = List<Blank>(), done = 0
  for at, word in sentence {
    if at < done { continue }
    starts = positions.get(word.key) else continue

    // A word that's asked twice was copied from wherever the most words after it were.
    blank = starts
        .filter(start => its_names.is_copy(start, sentence, at))
        .map(start => copy_from(its_names, start, sentence, at, fixed))
        .max_by(each_blank => each_blank.said.end)
      else continue

    done = blank.said.end
    found.push(blank)
  }

  found
}

// The keys of the words that could make a blank.
pub fn copyable_keys(question: Question) -> Set<Text> {
  its_names = names.in_lesson(question)
  var keys = Set<Text>()
  for at, word in question {
    if its_names.can_be_copied(at) { keys.add(word.key) }
  }

  keys
}

// The blank that starts at these two words, and goes on for as long as the sentence is copying.
fn copy_from(
  its_names: Names,
  asked: Size,
  sentence: Sentence,
  said: Size,
  fixed: Set<Text>,
) -> Blank {
  var blank = Blank { asked: one_word(asked), said: one_word(said) }
  while sentence.get(blank.said.end) is some(next)
      and its_names.is_copy(blank.asked.end, sentence, blank.said.end)
      and not fixed.has(next.key)
      and not sentence[blank.said.end - 1].ends_phrase_before(next) {
    blank = Blank { asked: blank.asked.longer(), said: blank.said.longer() }
  }

  blank
}

// Rewrites a reply to `original`, whose sentences have these `blanks`, so that it answers another
// question. If there are `swaps`, they say which blanks change. Otherwise it has to guess.
pub fn fill(
  reply: [Sentence],
  blanks: [List<Blank>],
  original: Question,
  reading: Reading,
  swaps: Swaps,
) -> List<Sentence> {
  claim result.size == reply.size
    and every at, sentence in result { is_filled_from(sentence, reply[at], reading.typed) }

  drafts = List.filled_by(reply.size, at => {
    grafts = if swaps.is_empty() {
      guess_fillers(blanks[at], original, reading.meant)
    } else {
      swapped_fillers(reply[at], blanks[at], reading.typed, swaps)
    }

    Draft { sentence: reply[at], grafts }
  })

  grafting.fill(drafts, reading.typed)
}

// Says which words of `question` go in which of the sentence's blanks.
fn swapped_fillers(
  sentence: Sentence,
  blanks: [Blank],
  question: Question,
  swaps: Swaps,
) -> List<Graft> {
  blanks.filter_map(blank => {
    new = try swaps.get(blank.asked)

    // "A coffee, please" mustn't get "Here is your a coffee."
    has_two_determiners = new.start == 0
      and new.size() > 1
      and question[0].is_determiner()
      and not words.is_initial(question, 0)
      and sentence.get(blank.said.start - 1) is some(previous)
      and previous.is_determiner()
    from = if has_two_determiners { new.last_words(new.size() - 1) } else { new }
    Graft { into: blank.said, from }
  })
}

// The same, for any other question. A run of words is only offered to the blanks that it fits best,
// so that it doesn't fill them all.
fn guess_fillers(blanks: [Blank], original: Question, question: Question) -> List<Graft> {
  var frame = Set<Text>()
  for at, word in original {
    if not words.is_little(original, at) { frame.add(word.key) }
  }

  for blank in blanks {
    for word in original[blank.asked.start..blank.asked.end] { _ = frame.swap_remove(word.key) }
  }

  its_names = names.in_guess(question, original, blanks.map(blank => blank.asked))
  offers = unfamiliar_runs(question, frame, its_names).map(run => {
    (run, blanks.map(blank => fit(original, blank.asked, question, run)).max() else 0)
  })

  blanks.filter_map(blank => {
    (run, _) = try offers
      .filter(((run, best)) => best > 0 and fit(original, blank.asked, question, run) == best)
      .max_by(((_, best)) => best)
    Graft { into: blank.said, from: run }
  })
}

fn unfamiliar_runs(question: Question, familiar: Set<Text>, its_names: Names) -> List<Span> {
  var runs = List<Span>()
  for at, word in question {
    if not its_names.can_be_copied(at) { continue }

    // Even a familiar letter doesn't end a name that it's an initial in.
    is_new = not familiar.has(word.key)
    if edit runs.last() is some(last)
        and last.end == at
        and goes_with_previous(question, at)
        and (is_new or words.is_initial(question, at)) {
      last = last.longer()
    } else if is_new {
      runs.push(one_word(at))
    }
  }

  runs
}

// A name starts a run of its own, so "see Sam" is two.
fn goes_with_previous(question: Question, at: Size) -> Bool {
  previous = question[at - 1]
  not previous.ends_phrase_before(question[at])
    and (previous.is_capitalized() or not question[at].is_capitalized())
}

// How much `run` looks like the words that were copied before. It's 0 if there's no likeness.
fn fit(original: Question, copied: Span, question: Question, run: Span) -> Int {
  shares_a_word = question[run.start..run.end].any(word => {
    original[copied.start..copied.end].any(other => other.key == word.key)
  })

  are_both_names = names.is_written_as_name(original, copied.start)
    and names.is_written_as_name(question, run.start)

  var score = 0
  if shares_a_word { score += 4 }
  if key_before(original, copied) == key_before(question, run) { score += 2 }
  if are_both_names { score += 2 }
  if key_after(original, copied) == key_after(question, run) { score += 1 }
  score
}

// These two return none at the edge of a phrase.
fn key_before(text: [Word], span: Span) -> Text? {
  if span.start == 0 or text[span.start - 1].ends_phrase_before(text[span.start]) { return none }
  text[span.start - 1].key
}

fn key_after(text: [Word], span: Span) -> Text? {
  if span.end == text.size or text[span.end - 1].ends_phrase_before(text[span.end]) { return none }
  text[span.end].key
}
