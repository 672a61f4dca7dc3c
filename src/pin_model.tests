// Generated games, against a model of the pins and the inspector.
import ./commands
import ./helpers { plain_words, printed_reply }
import ./moves { Move, Typable, TypedLesson }
import ./session { Session, line_of }

// ## The moves

// Two spellings of one question, and others that visitors can swap or join into each other.
table PinQuestion | text: Str {
  tea             | "Any tea?"
  tea_shouted     | "ANY TEA"
  soup            | "Any soup?"
  hello           | "Hello"
  hello_tea       | "Hello, any tea?"
  hat             | "I lost a hat."
}

table PinReply | text: Str {
  no_tea       | "No tea. Sign here."
  run_on       | "no tea, sign here"
  soup         | "Try the soup."
  hat          | "Poor hat. SIGN HERE!"
}

PinQuestion is Typable {
  fn typed(self) -> Text { @text }
}

PinReply is Typable {
  fn typed(self) -> Text { @text }
}

type Number = Int where 1 <= it <= 5

type PinMove = Move<PinQuestion, PinReply, Number>
  where it is :teach(_, _)
    | :correct(_, _)
    | :uncorrect
    | :forget(_)
    | :pin(_)
    | :unpin(_)
    | :demos(_)
    | :talk(_)
    | :reroll

type PinMoves = List<PinMove> where it.size <= 12

// ## The model

// What a player could keep track of on paper, in a game of four robots.
data Tally {
  taught: List<TypedLesson> = [],
  pins: Set<List<Text>> = Set(),
  demos: Int? = none,
  current: Int = 4,
  correction: (Int, List<Text>)? = none,
}

// Returns the first line that the move prints, if that depends on the pins.
fn Tally.follow(edit self, move: PinMove) -> Text? {
  no_room = "That leaves no room for other visitors."
  match move {
    :forget(number) | :pin(number) | :unpin(number) if number > @taught.size =>
      return "You haven't taught a lesson {number}."
    :pin(number) => {
      lesson = @taught[number - 1]
      if @pins.has(lesson.topic()) { return "That question is pinned already." }
      if @pins.size == 3 { return "You can pin three questions at most." }
      if @demos == @pins.size + 1 { return no_room }
      @pins.add(lesson.topic())
      return "Pinned: {lesson.question}"
    }
    :unpin(number) => {
      lesson = @taught[number - 1]
      if not @pins.has(lesson.topic()) { return "That question isn't pinned." }
      _ = @pins.swap_remove(lesson.topic())
      return "Unpinned: {lesson.question}"
    }
    :demos(count) => {
      if count <= @pins.size { return no_room }
      @demos = count
      return "Each successor overhears {count.with_noun("conversation", "conversations")}."
    }
    :forget(number) => {
      _ = @taught.remove(number - 1)
      @pins = @pins.intersection(Set.of(@taught.map(lesson => lesson.topic())))
    }
    :teach(question, reply) =>
      @taught.push(TypedLesson { question: question.text, reply: reply.text })
    :correct(question, _) => if @correction is none {
      @correction = (@current, plain_words(question.text))
    }
    :uncorrect => @correction = none
    :talk(number) => if number <= 4 { @current = number }
    else => {}
  }

  none
}

fn reply_to_player(game: Session, robot: Int, question: Str) -> Text {
  printed_reply(game, robot, question).strip_prefix("Robot {robot}: ") else panic("no reply")
}

fn plain_sentences(reply: Str) -> List<List<Text>> {
  reply.replace("!", ".").replace("?", ".").split_text(". ").map(sentence => plain_words(sentence))
}

fn plain_mark(said: Str, lesson: TypedLesson) -> Str {
  if plain_words(said) == plain_words(lesson.reply) { return "kept" }
  standard = plain_sentences(lesson.reply)
  if plain_sentences(said).any(sentence => standard.has(sentence)) { "drifted" } else { "lost" }
}

// What /inspect should print, worked out by putting each question to the robots.
fn Tally.inspection(self, game: Session, robot: Int) -> List<Text> {
  var lines: List<Text> = ["The inspector visits Robot {robot}."], marks = List<Text>()
  for at, lesson in @taught {
    if @taught[at + 1..].any(later => later.topic() == lesson.topic()) { continue }
    said = reply_to_player(game, robot, lesson.question)
    mark = plain_mark(said, lesson)
    var keeper = ""
    for earlier in 1..robot {
      if mark != "kept"
          and plain_mark(reply_to_player(game, earlier, lesson.question), lesson) == "kept" {
        keeper = ", last kept by Robot {earlier}"
      }
    }

    pinned = if @pins.has(lesson.topic()) { ", pinned" } else { "" }
    lines.push("  {at + 1}. {mark}{pinned}{keeper}: {lesson.question} => {said}")
    marks.push(mark)
  }

  counts = ["kept", "drifted", "lost"].map(kind => "{marks.count(mark => mark == kind)} {kind}")
  passes = marks.count(mark => mark == "kept") >= marks.count(mark => mark != "kept")
  lines + ["Robot {robot} {if passes { "passes" } else { "fails" }}: {counts.join(", ")}."]
}

// ## The games

const opening_moves: List<PinMove> = [
  :teach(:tea, :no_tea),
  :teach(:soup, :soup),
  :teach(:hat, :hat),
  :teach(:hello, :run_on),
]

// Also returns a game that was given the same accepted lines, but for /pin and /unpin.
fn play_with_pins(moves: [PinMove]) -> (Session, Tally, Session) {
  var game = Session(), tally = Tally {}
  for move in opening_moves {
    _ = tally.follow(move)
    _ = game.run(commands.parse(move.typed()))
  }

  _ = game.run(:train(3))
  var without_pins = copy game
  for move in moves {
    expected = tally.follow(move)
    printed = game.run(commands.parse(move.typed())) catch refusal {
      expect refusal.message == (expected else refusal.message)
      continue
    }

    expect printed[0] == (expected else printed[0])
    if move is not :pin(_) | :unpin(_) { _ = without_pins.run(commands.parse(move.typed())) }
  }

  (game, tally, without_pins)
}

// Few generated moves are pins, so each game starts with some.
type FirstPins = List<Number> where it.size <= 4

fn pin_moves(numbers: FirstPins) -> List<PinMove> { numbers.map(number => :pin(number)) }

test "after any moves, each successor answers a pinned question as its predecessor does" (
  pins: FirstPins,
  moves: PinMoves,
) {
  (game, tally, _) = play_with_pins(pin_moves(pins) + moves)
  for lesson in tally.taught.filter(lesson => tally.pins.has(lesson.topic())) {
    for robot in 2..=4 {
      if tally.correction == (robot, lesson.topic()) { continue }
      expect reply_to_player(game, robot, lesson.question)
        == reply_to_player(game, robot - 1, lesson.question)
    }
  }
}

test "after any moves, the inspector reports what the robots say to the player" (
  pins: FirstPins,
  moves: PinMoves,
) {
  (played, tally, _) = play_with_pins(pin_moves(pins) + moves)
  if tally.taught.is_empty() { return }

  var game = copy played
  expected = [1, 2, 3, 4].map(robot => tally.inspection(played, robot))
  for at, lines in expected {
    expect game.run(commands.parse("/inspect {at + 1}")) == lines
  }

  expect game.run(commands.parse("/inspect")) == expected[tally.current - 1]
  expect game.run(commands.parse("/scores")) == expected.map(lines => lines[lines.size - 1])
}

test "after any moves, taking every pin back gives the robots of a game without pins" (
  pins: FirstPins,
  moves: PinMoves,
) {
  (played, tally, without_pins) = play_with_pins(pin_moves(pins) + moves)
  var game = copy played
  for pin in tally.pins {
    at = tally.taught.find_where(lesson => lesson.topic() == pin) else panic("a pin has a lesson")
    _ = game.run(commands.parse("/unpin {at + 1}"))
  }

  expect line_of(game) == line_of(without_pins)
}
