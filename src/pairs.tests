import server/scenarios
import ./helpers { lessons_in, reply_to, trained }
import ./lineage { Plan }
import ./main { expect_game }
import ./robot
import ./samples

// ## Examples

test "a pair around part of a new subject comes with it" with scenarios {
  expect_game(
    """
      /samples
      I have a meeting with Jo (Accounts).
      Where is the "Blue" room?
      I have a meeting with Tom "Tiny" Jones.
      Where is the "Blue Room"?
      Where is the girls' room?
      """,
    """
      {samples.listing}
      Robot 1: Jo (Accounts) will be right down.
      Robot 1: The "Blue" room is down the hall. Mind the goose.
      Robot 1: Tom "Tiny" Jones will be right down.
      Robot 1: The Blue Room is down the hall. Mind the goose.
      Robot 1: The girls' room is down the hall. Mind the goose.
      """,
  )
}

test "a pair around part of an old subject goes with it" with scenarios {
  expect_game(
    """
      I have a parcel for Jo (Accounts). => I will take it to Jo (Accounts).
      I have a parcel for Sam.
      I have a parcel for Sam (Sales).
      /forget 1
      Is floor 2 open? => Yes, floor 2 is open.
      Is floor (-1) open?
      /forget 1
      Is Tom in? => Ask at the desk (Tom is away).
      Is Sam in?
      Is Jo (Accounts) in?
      """,
    """
      Robot 1 learns lesson 1.
      Robot 1: I will take it to Sam.
      Robot 1: I will take it to Sam (Sales).
      Robot 1 forgets: I have a parcel for Jo (Accounts). => I will take it to Jo (Accounts).
      Robot 1 learns lesson 1.
      Robot 1: Yes, floor (-1) is open.
      Robot 1 forgets: Is floor 2 open? => Yes, floor 2 is open.
      Robot 1 learns lesson 1.
      Robot 1: Ask at the desk (Sam is away).
      Robot 1: Ask at the desk (Jo (Accounts) is away).
      """,
  )
}

test "a pair that runs past a subject is closed, dropped or shared" {
  visit = "I have a meeting with Jo. => Jo will be down."
  expect reply_to(visit, "I have a meeting with Al (Sales, floor 2).") == "Al (Sales) will be down."

  head = "Is Jo (Head of Sales) in? => Ask Jo (Head of Sales)."
  expect reply_to(head, "Is Al of Sales in?") == "Ask Al of Sales."
  expect reply_to(head, "Is Al (Chief of Sales) in?") == "Ask Al (Chief of Sales)."

  phone = "Is Jo (ext. 12) in? => Ring Jo (ext. 12)."
  expect reply_to(phone, "Is Al (ext. 12) in?") == "Ring Al (ext. 12)."
  expect reply_to(phone, "Is Al 12 in?") == "Ring Al. 12."

  expect reply_to("Is Jo (Sales ) in? => Ask Jo (Sales ) now.", "Is Al in?") == "Ask (Al ) now."
  expect reply_to("Is Jo in? => Jo is out.", "Is Al ( Sales ) in?") == "Al ( Sales) is out."
}

test "a stop inside a pair stays with the sentence, unless that has its own" {
  expect reply_to("I want Jo \"Tiny.\" => Try Jo \"Tiny.\"", "I want Al.") == "Try Al."
  expect reply_to("I want Jo. => Try Jo!", "I want Al \"Tiny.\"") == "Try Al \"Tiny\"!"
  expect reply_to("I want Jo (Acme Inc.). => Try Jo (Acme Inc.).", "I want Al.") == "Try Al."
  expect reply_to("I want Jo. => Try Jo.", "I want Al (Acme Inc.).") == "Try Al (Acme Inc.)."
  expect reply_to("I want Jo. => Jo is out.", "I want Al (now!).") == "Al (now) is out."
}

test "an apostrophe or another lone mark isn't half of a pair" {
  taught = "Where is the gym? => The gym is up."
  expect reply_to(taught, "Where is the 'girls' room'?") == "The girls' room is up."
  expect reply_to(taught, "'Where is the girls' room?'") == "The girls' room is up."
  expect reply_to(taught, "Where 'is the girls' room?") == "The girls' room is up."
  expect reply_to("Is Jo 'Sales' in? => Wait 'Jo 'Sales' is out'.", "Is Al in?")
    == "Wait 'Al is out'."
  expect reply_to(taught, "Where is the room 12)?") == "The room 12 is up."
  expect reply_to(taught, "Where is the \"Blue room?") == "The Blue room is up."
  expect reply_to("Is Jo in? => Try the Jo' desk.", "Is Al (Sales) in?")
    == "Try the Al (Sales)' desk."
}

// ## Generated pairs

table Pair | open: Str | close: Str {
  round    | "("       | ")"
  square   | "["       | "]"
  straight | "\""      | "\""
  single   | "'"       | "'"
  curly    | "“"       | "”"
  angled   | "«"       | "»"
}

fn Pair.around(self, text: Str) -> Text { "{@open}{text}{@close}" }

fn subjects_with(pair: Pair) -> List<Text> {
  [
    "Sam",
    "Sam {pair.around("Sales")}",
    "{pair.around("Big")} Sam",
    "Sam {pair.around("Tiny")} Jones",
    "Sam {pair.around("Head of Sales")}",
    "{pair.around("Big")} Sam {pair.around("Sales \{East}")}",
    "Sam {pair.around("10%")}",
    "Sam(uel)",
    "Sam's girls' club",
  ]
}

test "a subject is swapped with all of its pairs, and the reply keeps its own" (
  old_pair: Pair,
  new_pair: Pair,
  outer: Pair,
) {
  olds: List<Text> = [
    "Jo",
    "Jo {old_pair.around("Accounts")}",
    "Jo {old_pair.around("5%")}",
    "Jo(an)",
  ]
  for form in [
    "Ask for _.",
    "_ is out.",
    "Wait {outer.around("_ is out")}.",
    "Try {outer.around("_")}!",
  ] {
    for old_subject in olds {
      for subject in subjects_with(new_pair) {
        for question in ["Is _ in?", "I want _."] {
          taught = "{question} => {form}".replace("_", old_subject)
          expect reply_to(taught, question.replace("_", subject)) == form.replace("_", subject)
        }
      }
    }
  }
}

table Plain | text: Str {
  name      | "Jo"
  other     | "Sam"
  thing     | "room"
  place     | "desk"
  little    | "of"
  article   | "the"
  pause     | "now,"
  slip      | "Mraia"
  known     | "Maria"
}

// Up to two words, which may be in a pair, or in two.
data Piece { first: Plain, second: Plain?, inner: Pair?, outer: Pair? }
type Pieces = List<Piece> where 1 <= it.size <= 3
type PiecedLessons = List<(Pieces, Pieces)> where 1 <= it.size <= 3

fn Piece.text(self) -> Text {
  var text: Text = @first.text
  if @inner is some(pair) { text = pair.around(text) }
  if @second is some(word) { text = "{word.text} {text}" }
  if @outer is some(pair) { text = pair.around(text) }
  text
}

fn typed(pieces: Pieces) -> Text { pieces.map(piece => piece.text()).join(" ") }

fn is_balanced(text: Str) -> Bool {
  Pair.all.all(pair => {
    text.count(pair.open) == text.count(pair.close)
      and (text.count(pair.open) % 2 == 0 or pair.open != pair.close)
  })
}

test "if the player's marks are in pairs, so are those of every visitor, reply and rule" (
  pairs: PiecedLessons,
  asked: Pieces,
  seed: Int,
) {
  taught = pairs.flat_map(((question, more)) => {
    lessons_in("Is {typed(question)} in? => Try {typed(question)} {typed(more)}.")
      + lessons_in("Get {typed(more)} => {typed(question)} has {typed(more)}!")
  })

  line = trained(Plan { taught, seed }, 2)
  for generation in line.generations {
    bot = generation.robot
    texts = bot.lessons.map(lesson => words.show(lesson.question))
      + bot.lessons.map(lesson => words.show_sentences(lesson.reply))
      + bot.rules.map(rule => rule.pattern)
      + [robot.show(bot.answer(words.parse("Is {typed(asked)} in?")))]
    expect texts.filter(text => not is_balanced(text)).is_empty()
  }
}
