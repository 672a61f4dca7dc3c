// Sees which word of a robot's lessons was meant by one that's mistyped.
import ./lessons { Lesson }
import ./words { Question, Word }

// `heard` has the key of every word in some lessons. `known` has the words that a slip can be for,
// by their keys.
pub type Vocabulary { heard: Set<Text>, known: Map<Text, Word> }

// A question as it was typed, and as it's understood, with each slip spelled right. What was
// `meant` chooses a reply, and what was `typed` fills its blanks.
pub data Reading { typed: read Question, meant: Question }

pub fn Reading.has_slips(self) -> Bool { @typed != @meant }

const min_known_letters = 5

// It has all of the lessons' words, and no others.
pub spec fn Vocabulary.is_of(self, taught: [Lesson]) -> Bool {
  (every word: Word {
    @heard.has(word.key) == any lesson in taught { lesson.has_word(word) }
  })
    and (every key, word in @known {
      key == word.key and can_be_known(word) and any lesson in taught { lesson.question.has(word) }
    })
    and every lesson in taught {
      every word in lesson.question {
        if can_be_known(word) { @known.has(word.key) }
      }
    }
}

spec fn has_only_a_to_z(word: Word) -> Bool {
  every byte in word.spelling.bytes { byte is 'a'..='z' | 'A'..='Z' }
}

spec fn can_be_slip(word: Word) -> Bool {
  has_only_a_to_z(word) and not word.key.is_empty() and not word.is_inborn()
}

spec fn can_be_known(word: Word) -> Bool { has_only_a_to_z(word) and word.spelling.size >= 5 }

pub fn Vocabulary.new(taught: [Lesson]) -> Vocabulary {
  claim result.is_of(taught)

  heard = Set.of(taught.flat_map(keys_in))
  known = taught.flat_map(lesson => {
    lesson.question.filter(word => word.spelling.size >= min_known_letters and is_a_to_z(word))
  })

  Vocabulary { heard, known: Map.of(known, word => (word.key, word)) }
}

fn keys_in(lesson: Lesson) -> List<Text> {
  claim every word: Word { result.has(word.key) == lesson.has_word(word) }

  lesson.question.map(word => word.key)
    + lesson.reply.flat_map(sentence => sentence.map(word => word.key))
}

// This goes by the spelling, since the key of "Straße" is "strasse".
fn is_a_to_z(word: Word) -> Bool {
  claim result == has_only_a_to_z(word)

  word.spelling.bytes.all(byte => byte.is_letter())
}

// The asked word would be a slip for `known`, if no other word fitted too.
spec fn fits(asked: Word, known: Word, taught: [Lesson]) -> Bool {
  can_be_slip(asked)
    and not (any lesson in taught { lesson.has_word(asked) })
    and can_be_known(known)
    and (any lesson in taught { lesson.question.has(known) })
    and differ_by_a_slip(asked.key.bytes, known.key.bytes)
}

pub spec fn is_slip_for(asked: Word, known: Word, taught: [Lesson]) -> Bool {
  fits(asked, known, taught) and every other: Word {
    if fits(asked, other, taught) { other.key == known.key }
  }
}

// A slip is read as its known word, inside its own punctuation. Any other word is left as it is.
pub spec fn is_read_as(asked: Word, meant: Word, taught: [Lesson]) -> Bool {
  meant.opening == asked.opening
    and meant.closing == asked.closing
    and (every known: Word {
      if is_slip_for(asked, known, taught) { meant.key == known.key }
    })
    and (meant == asked or any known: Word { is_slip_for(asked, known, taught) })
}

pub proof fn slips_are_forgiven(vocabulary: Vocabulary, taught: [Lesson], question: Question) {
  require vocabulary.is_of(taught)
  claim if vocabulary.forgive(question) returns meant {
    every at, asked in question { is_read_as(asked, meant[at], taught) }
  }

  if vocabulary.forgive(question) returns meant {
    prove every at, asked in question { is_read_as(asked, meant[at], taught) } by {
      slip_is_forgiven(vocabulary, taught, asked)
    }
  }
}

proof fn slip_is_forgiven(vocabulary: Vocabulary, taught: [Lesson], asked: Word) {
  require vocabulary.is_of(taught)
  claim if vocabulary.meant_by(asked) returns meant { is_read_as(asked, meant, taught) }

  if vocabulary.known_for(asked) returns found {
    prove every other: Word {
      if fits(asked, other, taught) { vocabulary.known.has(other.key) }
    }

    if found is some(known) {
      prove is_slip_for(asked, known, taught)
    } else {
      prove every known: Word { not is_slip_for(asked, known, taught) } by {
        if fits(asked, known, taught) {
          prove every key, other in vocabulary.known {
            if differ_by_a_slip(asked.key.bytes, key.bytes) { fits(asked, other, taught) }
          }
        }
      }
    }
  }
}

// Returns the question with each slip spelled right.
pub fn Vocabulary.forgive(self, question: Question) -> Question {
  question.map(word => @meant_by(word))
}

fn Vocabulary.meant_by(self, asked: Word) -> Word {
  known = @known_for(asked) else return asked
  asked.respelled(known)
}

// Returns none unless the asked word is a slip.
fn Vocabulary.known_for(self, asked: Word) -> Word? {
  spec is_stranger = can_be_slip(asked) and not @heard.has(asked.key)
  claim if result is some(known) {
    is_stranger and any key, word in @known { word == known and @is_only_fit(asked, key) }
  } else {
    not is_stranger or every key, _ in @known { not @is_only_fit(asked, key) }
  }

  if asked.key.is_empty() or asked.is_inborn() or @heard.has(asked.key) or not is_a_to_z(asked) {
    return none
  }

  var found: Word? = none
  for key, word in @known {
    // `found` is the only word so far that fits.
    invariant if found is some(known) {
      any fit, each in @known {
        each == known
          and not _rest.has(fit)
          and differ_by_a_slip(asked.key.bytes, fit.bytes)
          and every other, _ in @known {
            _rest.has(other) or other == fit or not differ_by_a_slip(asked.key.bytes, other.bytes)
          }
      }
    } else {
      every other, _ in @known {
        _rest.has(other) or not differ_by_a_slip(asked.key.bytes, other.bytes)
      }
    }

    if not is_one_slip(asked.key, key) { continue }
    if found is not none { return none }
    found = word
  }

  found
}

spec fn Vocabulary.is_only_fit(self, asked: Word, key: Text) -> Bool {
  differ_by_a_slip(asked.key.bytes, key.bytes) and every other, _ in @known {
    if differ_by_a_slip(asked.key.bytes, other.bytes) { other == key }
  }
}

// Where two words first differ, and how many letters of each come between there and the ending that
// they share.
data Difference { start: Size, typed: Size, right: Size }

spec fn Difference.is_between(self, a: [u8], b: [u8]) -> Bool {
  a_end = @start + @typed
  b_end = @start + @right
  a_end <= a.size
    and b_end <= b.size
    and a[..@start] == b[..@start]
    and a[a_end..] == b[b_end..]
    and (@start == a.size or @start == b.size or a[@start] != b[@start])
    and (@typed == 0 or @right == 0 or a[a_end - 1] != b[b_end - 1])
}

fn difference(typed: [u8], right: [u8]) -> Difference {
  claim result.is_between(typed, right)

  var start = 0
  while start < typed.size and start < right.size and typed[start] == right[start] { start += 1 }

  var typed_end = typed.size, right_end = right.size
  while typed_end > start and right_end > start and typed[typed_end - 1] == right[right_end - 1] {
    typed_end -= 1
    right_end -= 1
  }

  Difference { start, typed: typed_end - start, right: right_end - start }
}

spec fn differ_by_a_slip(a: [u8], b: [u8]) -> Bool {
  a != b and any at in 0..max(a.size, b.size) { is_slip_at(a, b, at) }
}

spec fn is_slip_at(a: [u8], b: [u8], at: Size) -> Bool {
  if at > a.size or at > b.size or a[..at] != b[..at] { return false }
  is_added = at < a.size and a[at + 1..] == b[at..]
  is_dropped = at < b.size and a[at..] == b[at + 1..]
  is_changed = at < a.size and at < b.size and a[at + 1..] == b[at + 1..]
  is_swapped = at + 1 < a.size
    and at + 1 < b.size
    and a[at] == b[at + 1]
    and a[at + 1] == b[at]
    and a[at + 2..] == b[at + 2..]
  is_added or is_dropped or is_changed or is_swapped
}

// Whether one letter was added, dropped or changed, or two neighbours changed places.
fn is_one_slip(typed: [u8], right: [u8]) -> Bool {
  claim result == differ_by_a_slip(typed, right)

  if (typed.size - right.size).abs() > 1 { return false }

  found = difference(typed, right)
  at = found.start
  match (found.typed, found.right) {
    (1, 0) | (0, 1) | (1, 1) => true
    (2, 2) => typed[at] == right[at + 1] and typed[at + 1] == right[at]
    else => false
  }
}
