import ./helpers { Exchanges, Tokens, last_output, one_lesson, plain_words, printed_reply, spoken }
import ./moves { Move, Typable, TypedLesson }

test "the samples are added once, and don't overrule the player" {
  expect last_output("Achoo => Cover your mouth.\n/samples\n/samples").lines().size == 11
  expect last_output("Achoo => Cover your mouth.\n/samples\nAchoo") == "Robot 1: Cover your mouth."
}

test "/mind shows cues, blanks and habits" {
  expect last_output("/mind") == "Robot 1 hasn't a thought in its head."
  expect last_output("""
    Where is the cafe? => The cafe is upstairs. Mind the goose.
    Shut the door => It is shut. Mind the goose.
    /mind
    """)
    == """
      Robot 1 has worked out:
        [where cafe is the] => The ___ is upstairs.
        [door shut the] => It is ___.
        habit: on hearing "the", say "Mind the goose."
      """
}

test "the player can talk to any generation, and see what it overheard" {
  expect last_output("{one_lesson}\nHello") == "Robot 3: Good day."
  expect last_output("{one_lesson}\n/talk 2\n/lessons")
    == "Robot 2 overheard Robot 1:\n  1. Hello => Good day.\n  2. Hello => Good day."
  expect last_output("{one_lesson}\n/talk 4") == "There's no Robot 4 yet. /train makes more."
}

test "changing the lessons retrains the successors" {
  expect last_output("{one_lesson}\nHello => Shoo.\n/all Hello")
    == "Robot 1: Shoo.\nRobot 2: Shoo.\nRobot 3: Shoo."
  expect last_output("{one_lesson}\n/forget 1\nHello") == "Robot 3 blinks at you."
}

test "a successor answers like a new Robot 1 that's taught its /lessons line for line" {
  game = """
    When do you close? => We close at 5 p.m.
    Where is the cafe? => The cafe is upstairs. Mind the step.
    Where is the gym? => The gym is upstairs. Mind the step.
    /train 1
    """
  listed = last_output("{game}\n/lessons")
  twin = listed.lines()[1..].map(line => "{line.cut_text(". ").1 else panic("no number")}")
  expect last_output("{game}\nWhen do you open?") == "Robot 2: We close at 5 p.m. Mind the step."
  expect last_output("{twin.join("\n")}\nWhen do you open?")
    == "Robot 1: We close at 5 p.m. Mind the step."
}

test "a robot with no lessons can't train a successor" {
  expect last_output("/train")
    == "Robot 1 has nothing to pass on. Teach it first, or type /samples."
}

test "the same game gives the same robots, until it's rerolled" {
  usual = last_output("/samples\n/train 4\n/lessons")
  expect last_output("/samples\n/train 1\nHello\n/all Achoo\n/train 3\n/lessons") == usual
  expect last_output("/samples\n/train 4\n/reroll\n/lessons") != usual
}

test "/why traces each sentence, and says which words were copied" {
  expect last_output("/why") == "Ask a robot something first."
  expect last_output("Any tea? => No tea. Sorry!\n/train 3\nAny soup?\n/why") == """
    You: Any soup?
    Robot 4: No soup. Sorry!
    Where "No soup." came from:
      Your lesson 1: Any tea? => No tea. Sorry!
      Robots 1 to 3 repeated that word for word.
      Robot 4 said "No soup." to you, going by "any".
        It copied "soup" from your question.
    Where "Sorry!" came from:
      Your lesson 1: Any tea? => No tea. Sorry!
      Robots 1 to 3 repeated that word for word.
      Robot 4 said it to you, out of a habit set off by "any".
    """
}

test "/why shows the visitor who changed a sentence" {
  expect last_output("/samples\n/train 7\n/all Where is my mum?\n/why 7").contains("""
      Robot 5 said "The cafe is down the hall." when asked "Where is the cafe?", going by "where", "is", "the".
        It copied "cafe" from that visitor, whose words are from your lesson 1.
    """)
}

test "/help lists the inspector's commands and the pins'" {
  expect last_output("/help").contains(each("/inspect [N] ", "/scores ", "/pin N ", "/unpin N "))
}

data Chatter { tokens: Tokens }

Chatter is Typable {
  fn typed(self) -> Text { spoken(@tokens) }
}

type Small = Int where 0 <= it <= 4
type AnyMove = Move<Chatter, Chatter, Small>
type AnyMoves = List<AnyMove> where it.size <= 12

// Few generated moves are lessons, so each game starts with some.
fn teaching(exchanges: Exchanges) -> List<AnyMove> {
  exchanges.map(
    ((question, reply)) => :teach(Chatter { tokens: question }, Chatter { tokens: reply })
  )
}

test "after any moves, each sentence of a reply is traced to the player" (
  first: Exchanges,
  moves: AnyMoves,
) {
  script = (teaching(first) + moves).map(move => move.typed()) + ["Where is the goose?", "/why"]
  lines = last_output(script.join("\n")).lines()
  expect (lines.size == 2) == lines[1].ends_with("blinks at you.")
  for at, line in lines {
    if line.starts_with("Where ") { expect lines[at + 1].starts_with("  Your ") }
  }
}

fn typed_lesson(question: Tokens, reply: Tokens) -> TypedLesson? {
  if plain_words(spoken(question)).is_empty() or reply.is_empty() { return none }
  TypedLesson { question: spoken(question), reply: spoken(reply) }
}

// The claims start from a parsed command and end at a list of words. This goes from typed lines to
// printed ones.
test "a typed game keeps the rules that a plain list of its lessons calls for" (
  first: Exchanges,
  moves: AnyMoves,
) {
  var game = Session(), robots = 1, current = 1, typed = Set.of(plain_words("Where goose?"))
  var taught = List<TypedLesson>(), correction: (Int, TypedLesson)? = none
  opening = teaching([([:place], [:cafe, :time])]) + [:train(1)] + teaching(first)
  for move in opening + moves {
    if move is :samples | :correct_last(_) { continue }  // The model has neither.
    before = game.line
    _ = game.run(commands.parse(move.typed())) catch _ { [] }

    var unchanged = robots
    match move {
      :teach(question, reply) => if typed_lesson(question.tokens, reply.tokens) is some(lesson) {
        taught.push(lesson)
        typed.extend(plain_words("{lesson.question} {lesson.reply}"))
        unchanged = 0
      }
      :correct(question, reply) => if correction is none
          and typed_lesson(question.tokens, reply.tokens) is some(lesson) {
        correction = (current, lesson)
        typed.extend(plain_words("{lesson.question} {lesson.reply}"))
        unchanged = current - 1
      }
      :uncorrect => if correction.take() is some((robot, _)) { unchanged = robot - 1 }
      :forget(number) => if 1 <= number <= taught.size {
        _ = taught.remove(number - 1)
        unchanged = 0
      }
      :train(count) => if not taught.is_empty() { robots += count }
      :talk(number) => if 1 <= number <= robots { current = number }
      :demos(_) | :pin(_) | :unpin(_) | :reroll => unchanged = 1
      else => {}
    }

    if robots > before.generations.size { current = robots }
    expect game.line.generations.size == robots
    expect game.line.generations[..unchanged] == before.generations[..unchanged]

    var first_robots = copy taught
    if correction is some((robot, lesson)) {
      expect printed_reply(game, robot, lesson.question) == "Robot {robot}: {lesson.reply}"
      if robot == 1 { first_robots.push(lesson) }
    }

    for lesson in first_robots {
      winner = first_robots.last_where(other => {
        plain_words(other.question) == plain_words(lesson.question)
      }) else panic("a lesson matches itself")

      expect printed_reply(game, 1, lesson.question.upper_ascii()) == "Robot 1: {winner.reply}"
    }

    if printed_reply(game, robots, "Where goose?").cut(':').1 is some(said) {
      expect typed.has_all(Set.of(plain_words(said)))
    }
  }
}

test "/lessons starts by saying where the chosen robot's lessons came from" {
  robot = each(1..=3)
  is_forgotten = each(false, true)
  corrected = each(0..=3)  // There's no Robot 0, so that's no correction.
  var script = "Hi => Hello.\n/train 2"
  if corrected > 0 { script.add("\n/talk {corrected}\n/correct Bye => Farewell.") }
  if is_forgotten { script.add("\n/forget 1") }

  heading = last_output("{script}\n/talk {robot}\n/lessons").lines()[0]
  expect heading == match (robot, is_forgotten and corrected != robot) {
    (1, true) => "You haven't taught Robot 1 anything yet."
    (1, false) => "You taught Robot 1:"
    (_, true) => "Robot {robot} overheard nothing."
    (_, false) => "Robot {robot} overheard Robot {robot - 1}:"
  }
}

test "a successor overhears three conversations for every two lessons, rounded up" {
  expect last_output("/samples\n/train 1").starts_with("Robot 2 overhears 15 conversations,")
  expect last_output("Hi => Ho.\n/train 1").starts_with("Robot 2 overhears 2 conversations,")
}

test "any text can be a lesson and a question" (question: Text, reply: Text, asked: Text) {
  lesson = lessons.parse(question, reply) else return
  var game = Session()
  for command in [Command.teach(lesson), :teach_samples, :train(2), :chat(words.parse(asked))] {
    _ = game.run(command)
  }

  expect game.run(:explain(none)).any(line => line.starts_with("  Your lesson "))
}

// Two spellings of one question, and others that visitors can swap or join into each other.
table PinQuestion | text: Str {
  tea             | "Any tea?"
  tea_shouted     | "ANY TEA"
  soup            | "Any soup?"
  hello           | "Hello"
  hello_tea       | "Hello, any tea?"
  hat             | "I lost a hat."
}

table PinReply | text: Str {
  no_tea       | "No tea. Sign here."
  run_on       | "no tea, sign here"
  soup         | "Try the soup."
  hat          | "Poor hat. SIGN HERE!"
}

type Number = Int where 1 <= it <= 5

PinQuestion is Typable {
  fn typed(self) -> Text { @text }
}

PinReply is Typable {
  fn typed(self) -> Text { @text }
}

type PinMove = Move<PinQuestion, PinReply, Number>
  where it is :teach(_, _)
    | :correct(_, _)
    | :uncorrect
    | :forget(_)
    | :pin(_)
    | :unpin(_)
    | :demos(_)
    | :talk(_)
    | :reroll

type PinMoves = List<PinMove> where it.size <= 12

// What a player could keep track of on paper, in a game of four robots.
data Tally {
  taught: List<TypedLesson> = [],
  pins: Set<List<Text>> = Set(),
  demos: Int? = none,
  current: Int = 4,
  correction: (Int, List<Text>)? = none,
}

fn TypedLesson.topic(self) -> List<Text> { plain_words(@question) }

// Returns the first line that the move prints, if that depends on the pins.
fn Tally.follow(edit self, move: PinMove) -> Text? {
  no_room = "That leaves no room for other visitors."
  match move {
    :forget(number) | :pin(number) | :unpin(number) if number > @taught.size =>
      return "You haven't taught a lesson {number}."
    :pin(number) => {
      lesson = @taught[number - 1]
      if @pins.has(lesson.topic()) { return "That question is pinned already." }
      if @pins.size == 3 { return "You can pin three questions at most." }
      if @demos == @pins.size + 1 { return no_room }
      @pins.add(lesson.topic())
      return "Pinned: {lesson.question}"
    }
    :unpin(number) => {
      lesson = @taught[number - 1]
      if not @pins.has(lesson.topic()) { return "That question isn't pinned." }
      _ = @pins.swap_remove(lesson.topic())
      return "Unpinned: {lesson.question}"
    }
    :demos(count) => {
      if count <= @pins.size { return no_room }
      @demos = count
      return "Each successor overhears {count.with_noun("conversation", "conversations")}."
    }
    :forget(number) => {
      _ = @taught.remove(number - 1)
      @pins = @pins.intersection(Set.of(@taught.map(lesson => lesson.topic())))
    }
    :teach(question, reply) =>
      @taught.push(TypedLesson { question: question.text, reply: reply.text })
    :correct(question, _) => if @correction is none {
      @correction = (@current, plain_words(question.text))
    }
    :uncorrect => @correction = none
    :talk(number) => if number <= 4 { @current = number }
    else => {}
  }

  none
}

fn reply_to_player(game: Session, robot: Int, question: Str) -> Text {
  printed_reply(game, robot, question).strip_prefix("Robot {robot}: ") else panic("no reply")
}

fn plain_sentences(reply: Str) -> List<List<Text>> {
  reply.replace("!", ".").replace("?", ".").split_text(". ").map(sentence => plain_words(sentence))
}

fn plain_mark(said: Str, lesson: TypedLesson) -> Str {
  if plain_words(said) == plain_words(lesson.reply) { return "kept" }
  standard = plain_sentences(lesson.reply)
  if plain_sentences(said).any(sentence => standard.has(sentence)) { "drifted" } else { "lost" }
}

// What /inspect should print, worked out by putting each question to the robots.
fn Tally.inspection(self, game: Session, robot: Int) -> List<Text> {
  var lines: List<Text> = ["The inspector visits Robot {robot}."], marks = List<Text>()
  for at, lesson in @taught {
    if @taught[at + 1..].any(later => later.topic() == lesson.topic()) { continue }
    said = reply_to_player(game, robot, lesson.question)
    mark = plain_mark(said, lesson)
    var keeper = ""
    for earlier in 1..robot {
      if mark != "kept"
          and plain_mark(reply_to_player(game, earlier, lesson.question), lesson) == "kept" {
        keeper = ", last kept by Robot {earlier}"
      }
    }

    pinned = if @pins.has(lesson.topic()) { ", pinned" } else { "" }
    lines.push("  {at + 1}. {mark}{pinned}{keeper}: {lesson.question} => {said}")
    marks.push(mark)
  }

  counts = ["kept", "drifted", "lost"].map(kind => "{marks.count(mark => mark == kind)} {kind}")
  passes = marks.count(mark => mark == "kept") >= marks.count(mark => mark != "kept")
  lines + ["Robot {robot} {if passes { "passes" } else { "fails" }}: {counts.join(", ")}."]
}

const opening_moves: List<PinMove> = [
  :teach(:tea, :no_tea),
  :teach(:soup, :soup),
  :teach(:hat, :hat),
  :teach(:hello, :run_on),
]

// Also returns a game that was given the same accepted lines, but for /pin and /unpin.
fn play_with_pins(moves: [PinMove]) -> (Session, Tally, Session) {
  var game = Session(), tally = Tally {}
  for move in opening_moves {
    _ = tally.follow(move)
    _ = game.run(commands.parse(move.typed()))
  }

  _ = game.run(:train(3))
  var without_pins = copy game
  for move in moves {
    expected = tally.follow(move)
    printed = game.run(commands.parse(move.typed())) catch refusal {
      expect refusal.message == (expected else refusal.message)
      continue
    }

    expect printed[0] == (expected else printed[0])
    if move is not :pin(_) | :unpin(_) { _ = without_pins.run(commands.parse(move.typed())) }
  }

  (game, tally, without_pins)
}

// Few generated moves are pins, so each game starts with some.
type FirstPins = List<Number> where it.size <= 4

fn pin_moves(numbers: FirstPins) -> List<PinMove> { numbers.map(number => :pin(number)) }

test "after any moves, each successor answers a pinned question as its predecessor does" (
  pins: FirstPins,
  moves: PinMoves,
) {
  (game, tally, _) = play_with_pins(pin_moves(pins) + moves)
  for lesson in tally.taught.filter(lesson => tally.pins.has(lesson.topic())) {
    for robot in 2..=4 {
      if tally.correction == (robot, lesson.topic()) { continue }
      expect reply_to_player(game, robot, lesson.question)
        == reply_to_player(game, robot - 1, lesson.question)
    }
  }
}

test "after any moves, the inspector reports what the robots say to the player" (
  pins: FirstPins,
  moves: PinMoves,
) {
  (played, tally, _) = play_with_pins(pin_moves(pins) + moves)
  if tally.taught.is_empty() { return }

  var game = copy played
  expected = [1, 2, 3, 4].map(robot => tally.inspection(played, robot))
  for at, lines in expected {
    expect game.run(commands.parse("/inspect {at + 1}")) == lines
  }

  expect game.run(commands.parse("/inspect")) == expected[tally.current - 1]
  expect game.run(commands.parse("/scores")) == expected.map(lines => lines[lines.size - 1])
}

test "after any moves, taking every pin back gives the robots of a game without pins" (
  pins: FirstPins,
  moves: PinMoves,
) {
  (played, tally, without_pins) = play_with_pins(pin_moves(pins) + moves)
  var game = copy played
  for pin in tally.pins {
    at = tally.taught.find_where(lesson => lesson.topic() == pin) else panic("a pin has a lesson")
    _ = game.run(commands.parse("/unpin {at + 1}"))
  }

  expect game.line == without_pins.line
}

// These two let other subjects' tests reach a game's robots.
pub fn game_with(plan: Plan) -> Session { Session { line: Lineage(plan) } }
pub fn line_of(game: Session) -> Lineage { game.line }
