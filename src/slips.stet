// Sees which word of a robot's lessons was meant by one that's mistyped.
import ./lessons { Lesson }
import ./words { Question, Word, occurs_in }

// `heard` has the key of every word in some lessons. `known` has the words that a slip can be for,
// by their keys.
pub type Vocabulary { heard: Set<Text>, known: Map<Text, Word> }

const min_known_letters = 5

pub spec fn Vocabulary.is_of(self, taught: [Lesson]) -> Bool {
  (every word: Word {
    @heard.has(word.key) == any lesson in taught { lesson.has_word(word) }
  })
    and (every key, word in @known {
      key == word.key and can_be_known(word) and any lesson in taught { lesson.question.has(word) }
    })
    and every lesson in taught {
      every word in lesson.question {
        if can_be_known(word) { @known.has(word.key) }
      }
    }
}

spec fn has_only_a_to_z(word: Word) -> Bool {
  every byte in word.spelling.bytes { byte is 'a'..='z' | 'A'..='Z' }
}

spec fn can_be_known(word: Word) -> Bool { has_only_a_to_z(word) and word.spelling.size >= 5 }

pub fn Vocabulary.new(taught: [Lesson]) -> Vocabulary {
  claim result.is_of(taught)

  heard = Set.of(taught.flat_map(keys_in))
  known = taught.flat_map(lesson => {
    lesson.question.filter(word => word.spelling.size >= min_known_letters and is_a_to_z(word))
  })

  Vocabulary { heard, known: Map.of(known, word => (word.key, word)) }
}

fn keys_in(lesson: Lesson) -> List<Text> {
  claim every word: Word { result.has(word.key) == lesson.has_word(word) }

  lesson.question.map(word => word.key)
    + lesson.reply.flat_map(sentence => sentence.map(word => word.key))
}

// This goes by the spelling, since the key of "Straße" is "strasse".
fn is_a_to_z(word: Word) -> Bool {
  claim result == has_only_a_to_z(word)

  word.spelling.bytes.all(byte => byte.is_letter())
}

// Returns the question with each slip spelled right.
pub fn Vocabulary.forgive(self, question: Question) -> Question {
  question.map(word => @meant_by(word))
}

fn Vocabulary.meant_by(self, asked: Word) -> Word {
  if asked.key.is_empty() or asked.is_inborn() or @heard.has(asked.key) or not is_a_to_z(asked) {
    return asked
  }

  [known] = @known.filter_map((key, word) => if is_one_slip(asked.key, key) { word } else { none })
    else return asked

  asked.respelled(known, with_capitals_of(asked.spelling, known.key))
}

// Writes `right`, which is in small letters, as the asker would have but for the slip.
fn with_capitals_of(typed: Str, right: Str) -> Text {
  if typed == typed.upper_ascii() { return right.upper_ascii() }
  if is_small(typed) { return right }
  if is_small(typed[1..]) { return right[..1].upper_ascii() + right[1..] }

  // In a word such as "McDonald", each letter has a case of its own.
  found = difference(typed.lower_ascii(), right)
  wrong = typed[found.start..found.start + found.typed]
  var mended: Text = right[found.start..found.start + found.right]
  if wrong.size == 2 {
    mended = wrong[1..] + wrong[..1]
  } else if not is_small(wrong) {
    mended = mended.upper_ascii()
  }

  "{typed[..found.start]}{mended}{typed[found.start + found.typed..]}"
}

fn is_small(letters: Str) -> Bool { letters == letters.lower_ascii() }

// Where two words first differ, and how many letters of each come between there and the ending that
// they share.
data Difference { start: Size, typed: Size, right: Size }

fn difference(typed: [u8], right: [u8]) -> Difference {
  var start = 0
  while start < typed.size and start < right.size and typed[start] == right[start] { start += 1 }

  var typed_end = typed.size, right_end = right.size
  while typed_end > start and right_end > start and typed[typed_end - 1] == right[right_end - 1] {
    typed_end -= 1
    right_end -= 1
  }

  Difference { start, typed: typed_end - start, right: right_end - start }
}

// Whether one letter was added, dropped or changed, or two neighbours changed places.
fn is_one_slip(typed: [u8], right: [u8]) -> Bool {
  if (typed.size - right.size).abs() > 1 { return false }

  found = difference(typed, right)
  at = found.start
  match (found.typed, found.right) {
    (1, 0) | (0, 1) | (1, 1) => true
    (2, 2) => typed[at] == right[at + 1] and typed[at + 1] == right[at]
    else => false
  }
}
