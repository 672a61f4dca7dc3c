// Guesses which words go in a lesson's blanks, for a question that's no swap of the lesson's.
import ./blanks { Blank }
import ./grafting { Draft, are_filled_from }
import ./lessons { Lesson }
import ./names { Names }
import ./slips { Reading }
import ./spans { Graft, Span, one_word }
import ./words { Question, Sentence, Word }

// Rewrites the lesson's reply, whose sentences have these `blanks`, for any question.
pub fn reply(lesson: Lesson, blanks: [List<Blank>], reading: Reading) -> List<Sentence> {
  claim are_filled_from(result, lesson.reply, reading.typed)

  drafts = List.filled_by(lesson.reply.size, at => {
    grafts = fillers(blanks[at], lesson.question, reading.meant)
    Draft { sentence: lesson.reply[at], grafts }
  })

  grafting.fill(drafts, reading.typed)
}

// A run of words is only offered to the blanks that it fits best, so that it doesn't fill them all.
fn fillers(blanks: [Blank], original: Question, question: Question) -> List<Graft> {
  var frame = Set<Text>()
  for at, word in original {
    if not words.is_little(original, at) { frame.add(word.key) }
  }

  for blank in blanks {
    for word in original[blank.asked.start..blank.asked.end] { _ = frame.swap_remove(word.key) }
  }

  its_names = names.in_guess(question, original, blanks.map(blank => blank.asked))
  offers = unfamiliar_runs(question, frame, its_names).map(run => {
    (run, blanks.map(blank => fit(original, blank.asked, question, run)).max() else 0)
  })

  blanks.filter_map(blank => {
    (run, _) = try offers
      .filter(((run, best)) => best > 0 and fit(original, blank.asked, question, run) == best)
      .max_by(((_, best)) => best)
    Graft { into: blank.said, from: run }
  })
}

fn unfamiliar_runs(question: Question, familiar: Set<Text>, its_names: Names) -> List<Span> {
  var runs = List<Span>()
  for at, word in question {
    if not its_names.can_be_copied(at) { continue }

    // Even a familiar letter doesn't end a name that it's an initial in.
    is_new = not familiar.has(word.key)
    if edit runs.last() is some(last)
        and last.end == at
        and goes_with_previous(question, at)
        and (is_new or words.is_initial(question, at)) {
      last = last.longer()
    } else if is_new {
      runs.push(one_word(at))
    }
  }

  runs
}

// A name starts a run of its own, so "see Sam" is two.
fn goes_with_previous(question: Question, at: Size) -> Bool {
  previous = question[at - 1]
  not previous.ends_phrase_before(question[at])
    and (previous.is_capitalized() or not question[at].is_capitalized())
}

// How much `run` looks like the words that were copied before. It's 0 if there's no likeness.
fn fit(original: Question, copied: Span, question: Question, run: Span) -> Int {
  shares_a_word = question[run.start..run.end].any(word => {
    original[copied.start..copied.end].any(other => other.key == word.key)
  })

  are_both_names = names.is_written_as_name(original, copied.start)
    and names.is_written_as_name(question, run.start)

  var score = 0
  if shares_a_word { score += 4 }
  if key_before(original, copied) == key_before(question, run) { score += 2 }
  if are_both_names { score += 2 }
  if key_after(original, copied) == key_after(question, run) { score += 1 }
  score
}

// These two return none at the edge of a phrase.
fn key_before(text: [Word], span: Span) -> Text? {
  if span.start == 0 or text[span.start - 1].ends_phrase_before(text[span.start]) { return none }
  text[span.start - 1].key
}

fn key_after(text: [Word], span: Span) -> Text? {
  if span.end == text.size or text[span.end - 1].ends_phrase_before(text[span.end]) { return none }
  text[span.end].key
}
