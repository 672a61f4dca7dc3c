// Recognizes a lesson's question in which one blank's words have been replaced by a new subject.
import ./blanks { Blank, Span, Swaps }
import ./words { Question }

// `copied` has the blanks of all of the lesson's sentences. The result is empty unless `question`
// is `original` with a new subject in place of one of them.
pub fn find(original: Question, copied: [Blank], question: Question) -> Swaps {
  old_places = places_of_keys(original)
  new_places = places_of_keys(question)
  old_keys = words.keys(original)
  new_keys = words.keys(question)
  same_at_start = count_same(old_keys, new_keys)
  same_at_end = count_same(old_keys.reversed(), new_keys.reversed())

  candidates = copied.filter_map(blank => {
    before = old_places.partition_point(at => at < blank.asked.start)
    after = old_places.size - old_places.partition_point(at => at < blank.asked.end)
    if before > same_at_start or after > same_at_end or before + after >= new_places.size {
      return none
    }

    new = Span { start: new_places[before], end: new_places[new_places.size - after - 1] + 1 }
    if is_subject(question, new, before > 0 and after > 0) { (blank.asked, new) } else { none }
  })

  // A word that's added between two blanks could go with either, and goes with the first. Blanks
  // that overlap, such as "Dr Lee" and "Lee", are one subject.
  first_end = candidates.map(((asked, _)) => asked.end).min() else return Map()
  Map.of_pairs(candidates.filter(((asked, _)) => asked.start < first_end))
}

// Where `words.keys` finds each key, since it skips punctuation that stands alone.
fn places_of_keys(question: Question) -> List<Size> {
  var places = List<Size>()
  for at, word in question {
    if not word.key.is_empty() { places.push(at) }
  }

  places
}

fn count_same(a: [Text], b: [Text]) -> Int {
  var count = 0
  while a.get(count) is some(key) and b.get(count) == key { count += 1 }
  count
}

// Whether the words are one name or phrase. Unless the lesson's words enclose them, they may run on
// into something else, as in "I am here to see Sam, if I may", so a comma or an "if" rules them
// out.
fn is_subject(question: Question, span: Span, is_enclosed: Bool) -> Bool {
  last = span.end - 1
  for at in span.start..last {
    word = question[at]
    if word.ends_sentence_before(question[at + 1]) { return false }
    if is_enclosed { continue }

    follows_name = at > span.start and blanks.is_name(question, blanks.one_word(at - 1))
    if word.has_pause()
        or not (says_something(question, at) or word.can_join_phrase(follows_name)) {
      return false
    }
  }

  says_something(question, last)
}

// A little word does if it's written as a name, as "May" is in "Is May free?"
fn says_something(question: Question, at: Size) -> Bool {
  not words.is_little(question, at)
    or (blanks.is_name(question, blanks.one_word(at)) and question[at].key != "i")
}
