// Helpers that the tests share.
import ./blanks
import ./commands
import ./guesses
import ./lessons { Lesson }
import ./lineage { Lineage, Plan }
import ./patterns
import ./robot { Robot }
import ./session { Session }
import ./slips
import ./swaps
import ./words { Sentence }

// ## Lessons and robots

// Reads a lesson from each line, as in "Hello => Good day."
pub fn lessons_in(text: Str) -> List<Lesson> {
  text.lines().map(line => {
    (question, some(reply)) = line.cut_text("=>") else panic("no arrow in {line}")
    lessons.parse(question, reply) else panic("not a lesson: {line}")
  })
}

pub fn trained(plan: Plan, successors: Int) -> Lineage {
  var line = Lineage(plan)
  for _ in 0..successors { line.add_successor() }
  line
}

pub fn reply_to(taught: Str, question: Str) -> Text {
  robot.show(Robot(lessons_in(taught)).answer(words.parse(question)))
}

// ## One sentence and its blanks

pub fn pattern_of(taught: Str, fixed: List<Text> = []) -> Text {
  lesson = lessons_in(taught)[0]
  patterns.show(lesson.reply[0], blanks.find(lesson.question, lesson.reply[0], Set.of(fixed)))
}

// The lesson's first sentence for another question, before a robot mends its breaks.
pub fn filled_for(taught: Str, question: Str) -> Sentence {
  lesson = lessons_in(taught)[0]
  found = lesson.reply.map(sentence => blanks.find(lesson.question, sentence, Set()))
  asked = words.parse(question)
  reading = slips.Reading { typed: asked, meant: asked }
  (swaps.reply(lesson, found, reading) else guesses.reply(lesson, found, reading))[0]
}

pub fn refill(taught: Str, question: Str) -> Text { words.show(filled_for(taught, question)) }

// ## Typed games
// For all that a game prints, see `expect_game` in main.tests.

// Plays the lines in a new game, and returns what the last one prints.
pub fn last_output(script: Str) -> Text {
  var game = Session(), output = ""
  for line in script.lines() {
    output = game.run(commands.parse(line)).join("\n") catch refusal { refusal.message }
  }

  output
}

pub fn printed_reply(game: Session, robot: Int, question: Str) -> Text {
  var visitor = copy game
  _ = visitor.run(commands.parse("/talk {robot}"))
  visitor.run(commands.parse(question)).join("\n")
}

pub const one_lesson = "Hello => Good day.\n/demos 2\n/train 2"

// ## Generated inputs

pub type EarlyGeneration = Int where 0 <= it <= 3

// Generated text has few words, so that questions and replies overlap, echo and conflict.
pub table Token | text: Str {
  the           | "the"
  place         | "Where"
  cafe          | "cafe"
  cafe_asked    | "Cafe?"
  goose         | "goose."
  title         | "Dr."
  surname       | "Lee,"
  greeting      | "hello!"
  dash          | "-"
  time          | "p.m."
  bare_title    | "dr"
  initial       | "A."
  letter        | "B"
  negative      | "-1"
  number        | "1#"
  sharp         | "C#."
  dashed        | "-cafe"
  mistyped      | "Helo"
  rival         | "moose"
  doubtful      | "loose?"
}

pub type Tokens = List<Token> where it.size <= 6
pub type Exchanges = List<(Tokens, Tokens)> where it.size <= 6

pub fn spoken(tokens: Tokens) -> Text { tokens.map(token => token.text).join(" ") }

// Leaves out the exchanges that the game refuses as lessons.
pub fn lessons_from(exchanges: Exchanges) -> List<Lesson> {
  exchanges.filter_map(((question, reply)) => lessons.parse(spoken(question), spoken(reply)))
}

// The words of a generated text, worked out without the game's own splitting.
pub fn plain_words(text: Str) -> List<Text> {
  text.lower_ascii().words().filter_map(token => {
    bare = token.trim_chars(marks)
    if bare.is_empty() { return none }
    has_minus = bare[0].is_digit() and token.contains("-{bare}")
    has_sharp = bare[bare.size - 1].is_letter() and token.contains("{bare}#")
    "{if has_minus { "-" } else { "" }}{bare}{if has_sharp { "#" } else { "" }}"
  })
}

const marks = ascii_set(".,!?-#")

// ## Slips

// All that one slip of the finger can make of an ASCII word, on a keyboard with these letters.
pub fn mistypings(word: Str, letters: Str) -> Set<Text> {
  var found = Set<Text>()
  for at in 0..=word.size {
    for letter in letters.chars {
      found.add("{word[..at]}{letter}{word[at..]}")
      if at < word.size { found.add("{word[..at]}{letter}{word[at + 1..]}") }
    }

    if at < word.size { found.add("{word[..at]}{word[at + 1..]}") }
    if at + 1 < word.size {
      found.add("{word[..at]}{word[at + 1..at + 2]}{word[at..at + 1]}{word[at + 2..]}")
    }
  }

  _ = found.swap_remove(word)
  found
}

const alphabet = "abcdefghijklmnopqrstuvwxyz"

// A slow model of forgiving. It takes ASCII words that have no capital but their first letter.
pub fn spelled_right(taught: [Lesson], question: Str) -> Text {
  everywhere = taught.flat_map(lesson => plain_words(lesson.text()))
  known = Set.of(taught.flat_map(lesson => plain_words(words.show(lesson.question))))
    .filter(word => word.size >= 5 and word.bytes.all(letter => alphabet.has(letter)))

  question.words()
    .map(token => {
      [asked] = plain_words(token) else return "{token}"
      if everywhere.has(asked) or words.parse(asked)[0].is_inborn() { return "{token}" }
      [right] = known.intersection(mistypings(asked, alphabet)).keys() else return "{token}"
      if not asked.bytes.all(letter => alphabet.has(letter)) { return "{token}" }

      if token.contains(asked) { return token.replace(asked, right) }
      token.replace(capitalized(asked), capitalized(right))
    })
    .join(" ")
}

fn capitalized(word: Str) -> Text { word[..1].upper_ascii() + word[1..] }
