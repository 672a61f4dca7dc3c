// Answers a lesson's question in which one blank's words have been replaced by a new subject.
import ./blanks { Blank }
import ./grafting { Draft, are_filled_from }
import ./lessons { Lesson }
import ./names
import ./slips { Reading }
import ./spans { Graft, Span }
import ./words { Question, Sentence }

// For a blank's words in a lesson's question, the words that replace them in another question.
type Swaps = Map<Span, Span>

// Rewrites the lesson's reply, whose sentences have these `blanks`. Returns none unless the
// question is the lesson's with a new subject in place of one blank, or with a slip in some blanks,
// or both.
pub fn reply(lesson: Lesson, blanks: [List<Blank>], reading: Reading) -> List<Sentence>? {
  claim if result is some(filled) { are_filled_from(filled, lesson.reply, reading.typed) }

  swaps = try find(lesson.question, blanks.flat_map(in_sentence => in_sentence), reading)
  drafts = List.filled_by(lesson.reply.size, at => {
    grafts = fillers(lesson.reply[at], blanks[at], reading.typed, swaps)
    Draft { sentence: lesson.reply[at], grafts }
  })

  grafting.fill(drafts, reading.typed)
}

// Says which words of `question` go in which of the sentence's blanks.
fn fillers(sentence: Sentence, blanks: [Blank], question: Question, swaps: Swaps) -> List<Graft> {
  blanks.filter_map(blank => {
    new = try swaps.get(blank.asked)

    // "A coffee, please" mustn't get "Here is your a coffee."
    has_two_determiners = new.start == 0
      and new.size() > 1
      and question[0].is_determiner()
      and not words.is_initial(question, 0)
      and sentence.get(blank.said.start - 1) is some(previous)
      and previous.is_determiner()
    from = if has_two_determiners { new.last_words(new.size() - 1) } else { new }
    Graft { into: blank.said, from }
  })
}

// `copied` has the blanks of all of the lesson's sentences.
fn find(original: Question, copied: [Blank], reading: Reading) -> Swaps? {
  // What was typed comes first, since a new subject may only look like a slip.
  as_typed = new_subject(original, copied, reading.typed)
  if as_typed is not none or not reading.has_slips() { return as_typed }

  var found = Swaps()
  if words.keys(reading.meant) != words.keys(original) {
    found = try new_subject(original, copied, reading.meant)
  }

  for asked, span in unchanged(original, copied, reading.meant) {
    if reading.typed[span.start..span.end] != reading.meant[span.start..span.end] {
      _ = found.get_or_insert(asked, span)
    }
  }

  if found.is_empty() { none } else { found }
}

// Where `question` has the words of each blank that's in the start or the end that it shares with
// `original`.
fn unchanged(original: Question, copied: [Blank], question: Question) -> Swaps {
  found = compare(original, question)
  Map.of_pairs(copied.filter_map(blank => {
    (before, after) = found.keys_around(blank)
    size = blank.asked.size()
    if before + size <= found.same_at_start {
      return (blank.asked, found.span_between(before, found.new_places.size - before - size))
    }

    if after + size > found.same_at_end { return none }
    (blank.asked, found.span_between(found.new_places.size - after - size, after))
  }))
}

fn new_subject(original: Question, copied: [Blank], question: Question) -> Swaps? {
  found = compare(original, question)
  candidates = copied.filter_map(blank => {
    (before, after) = found.keys_around(blank)
    if before > found.same_at_start
        or after > found.same_at_end
        or before + after >= found.new_places.size {
      return none
    }

    new = found.span_between(before, after)
    if is_subject(question, new, before > 0 and after > 0) { (blank.asked, new) } else { none }
  })

  // A word that's added between two blanks could go with either, and goes with the first. Blanks
  // that overlap, such as "Dr Lee" and "Lee", are one subject.
  first_end = candidates.map(((asked, _)) => asked.end).min() else return none
  Map.of_pairs(candidates.filter(((asked, _)) => asked.start < first_end))
}

// Where a lesson's question and a new one have their keys, and how many they share at each end.
data Comparison {
  old_places: List<Size>,
  new_places: List<Size>,
  same_at_start: Int,
  same_at_end: Int,
}

fn compare(original: Question, question: Question) -> Comparison {
  old_keys = words.keys(original)
  new_keys = words.keys(question)
  Comparison {
    old_places: places_of_keys(original),
    new_places: places_of_keys(question),
    same_at_start: count_same(old_keys, new_keys),
    same_at_end: count_same(old_keys.reversed(), new_keys.reversed()),
  }
}

// How many keys come before and after a blank in the lesson's question.
fn Comparison.keys_around(self, blank: Blank) -> (Int, Int) {
  before = @old_places.partition_point(at => at < blank.asked.start)
  (before, @old_places.size - @old_places.partition_point(at => at < blank.asked.end))
}

// The words of the new question that have this many keys before and after them.
fn Comparison.span_between(self, before: Int, after: Int) -> Span {
  Span { start: @new_places[before], end: @new_places[@new_places.size - after - 1] + 1 }
}

// Where `words.keys` finds each key, since it skips punctuation that stands alone.
fn places_of_keys(question: Question) -> List<Size> {
  var places = List<Size>()
  for at, word in question {
    if not word.key.is_empty() { places.push(at) }
  }

  places
}

fn count_same(a: [Text], b: [Text]) -> Int {
  var count = 0
  while a.get(count) is some(key) and b.get(count) == key { count += 1 }
  count
}

// Whether the words are one name or phrase. Unless the lesson's words enclose them, they may run on
// into something else, as in "I am here to see Sam, if I may", so a comma or an "if" rules them
// out.
fn is_subject(question: Question, span: Span, is_enclosed: Bool) -> Bool {
  last = span.end - 1
  for at in span.start..last {
    word = question[at]
    if word.ends_sentence_before(question[at + 1]) { return false }
    if is_enclosed { continue }

    follows_name = at > span.start and names.is_written_as_name(question, at - 1)
    if word.has_pause()
        or not (names.says_something(question, at) or word.can_join_phrase(follows_name)) {
      return false
    }
  }

  names.says_something(question, last)
}
