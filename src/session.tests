import ./helpers { Tokens, spoken }

// Plays the lines in a new game, and returns what the last one prints.
fn last_output(script: Str) -> Text {
  var game = Session(), output = ""
  for line in script.lines() {
    output = game.run(commands.parse(line)).join("\n") catch refusal { refusal.message }
  }

  output
}

test "the samples are added once, and don't overrule the player" {
  expect last_output("Achoo => Cover your mouth.\n/samples\n/samples").lines().size == 11
  expect last_output("Achoo => Cover your mouth.\n/samples\nAchoo") == "Robot 1: Cover your mouth."
}

test "/mind shows cues, blanks and habits" {
  expect last_output("/mind") == "Robot 1 hasn't a thought in its head."
  expect last_output("""
    Where is the cafe? => The cafe is upstairs. Mind the goose.
    Shut the door => It is shut. Mind the goose.
    /mind
    """)
    == """
      Robot 1 has worked out:
        [where cafe is the] => The ___ is upstairs.
        [door shut the] => It is ___.
        habit: on hearing "the", say "Mind the goose."
      """
}

const one_lesson = "Hello => Good day.\n/demos 2\n/train 2"

test "the player can talk to any generation, and see what it overheard" {
  expect last_output("{one_lesson}\nHello") == "Robot 3: Good day."
  expect last_output("{one_lesson}\n/talk 2\n/lessons")
    == "Robot 2 overheard Robot 1:\n  1. Hello => Good day.\n  2. Hello => Good day."
  expect last_output("{one_lesson}\n/talk 4") == "There's no Robot 4 yet. /train makes more."
}

test "changing the lessons retrains the successors" {
  expect last_output("{one_lesson}\nHello => Shoo.\n/all Hello")
    == "Robot 1: Shoo.\nRobot 2: Shoo.\nRobot 3: Shoo."
  expect last_output("{one_lesson}\n/forget 1\nHello") == "Robot 3 blinks at you."
}

test "a successor answers like a new Robot 1 that's taught its /lessons line for line" {
  game = """
    When do you close? => We close at 5 p.m.
    Where is the cafe? => The cafe is upstairs. Mind the step.
    Where is the gym? => The gym is upstairs. Mind the step.
    /train 1
    """
  listed = last_output("{game}\n/lessons")
  twin = listed.lines()[1..].map(line => "{line.cut_text(". ").1 else panic("no number")}")
  expect last_output("{game}\nWhen do you open?") == "Robot 2: We close at 5 p.m. Mind the step."
  expect last_output("{twin.join("\n")}\nWhen do you open?")
    == "Robot 1: We close at 5 p.m. Mind the step."
}

test "a robot with no lessons can't train a successor" {
  expect last_output("/train")
    == "Robot 1 has nothing to pass on. Teach it first, or type /samples."
}

test "the same game gives the same robots, until it's rerolled" {
  usual = last_output("/samples\n/train 4\n/lessons")
  expect last_output("/samples\n/train 1\nHello\n/all Achoo\n/train 3\n/lessons") == usual
  expect last_output("/samples\n/train 4\n/reroll\n/lessons") != usual
}

test "/why traces each sentence, and says which words were copied" {
  expect last_output("/why") == "Ask a robot something first."
  expect last_output("Any tea? => No tea. Sorry!\n/train 3\nAny soup?\n/why") == """
    You: Any soup?
    Robot 4: No soup. Sorry!
    Where "No soup." came from:
      Your lesson 1: Any tea? => No tea. Sorry!
      Robots 1 to 3 repeated that word for word.
      Robot 4 said "No soup." to you, going by "any".
        It copied "soup" from your question.
    Where "Sorry!" came from:
      Your lesson 1: Any tea? => No tea. Sorry!
      Robots 1 to 3 repeated that word for word.
      Robot 4 said it to you, out of a habit set off by "any".
    """
}

test "/why shows the visitor who changed a sentence" {
  expect last_output("/samples\n/train 7\n/all Where is my mum?\n/why 7").contains("""
      Robot 5 said "The cafe is down the hall." when asked "Where is the cafe?", going by "where", "is", "the".
        It copied "cafe" from that visitor, whose words are from your lesson 1.
    """)
}

test "a correction is passed on, and can be traced" {
  corrected = "{one_lesson}\n/talk 2\nBye\n/correct Farewell."
  expect last_output(corrected)
    == "You slip Robot 2 a note: Bye => Farewell.\n  Robot 2: Farewell.\n  Robot 3: Farewell."
  expect last_output("{corrected}\n/why 3").lines()[3..] == [
    "  Your correction to Robot 2: Bye => Farewell.",
    "  Robots 2 to 3 repeated that word for word.",
  ]
  expect last_output("{corrected}\n/lessons").ends_with("\n  And your correction: Bye => Farewell.")
}

test "there's one correction, until it's taken back" {
  corrected = "{one_lesson}\n/correct Hello => Shoo."
  expect last_output("{corrected}\n/talk 1\n/correct Hi => Ho.")
    == "You gave your one correction to Robot 3. /uncorrect takes it back."
  expect last_output("{corrected}\n/uncorrect\nHello") == "Robot 3: Good day."
  expect last_output("{corrected}\n/uncorrect\n/correct Hello => Ho.\nHello") == "Robot 3: Ho."
  expect last_output("/uncorrect") == "You haven't corrected any robot."
}

test "a correction needs a question and a reply" {
  for script in ["/correct Shoo.", "Hello\n/correct", "???\n/correct Shoo."] {
    expect last_output(script).starts_with("Ask a question and type /correct")
  }
}

test "a question with an arrow can't be corrected, since its lesson wouldn't read back" {
  expect last_output("/all Left => right?\n/correct Shoo.")
    .starts_with("Ask a question and type /correct")
}

test "a correction to Robot 1 outranks a later lesson, and the player is told" {
  script = "/correct Hello => Shoo.\nHello => Good day."
  expect last_output(script).ends_with("Your correction still has the last word on that question.")
  expect last_output("{script}\nHello") == "Robot 1: Shoo."
}

type Small = Int where 0 <= it <= 4
type Counted = forget | train | talk | why | demos
type Bare = samples | uncorrect | lessons | mind | history | reroll | why

type Move =
  | say(Tokens)
  | ask_all(Tokens)
  | teach(Tokens, Tokens)
  | correct(Tokens, Tokens)
  | correct_last(Tokens)
  | counted(Counted, Small)
  | bare(Bare)

type Moves = List<Move> where it.size <= 12

fn Move.typed(self) -> Text {
  match self {
    :say(text) => spoken(text)
    :ask_all(text) => "/all {spoken(text)}"
    :teach(question, reply) => "{spoken(question)} => {spoken(reply)}"
    :correct(question, reply) => "/correct {spoken(question)} => {spoken(reply)}"
    :correct_last(reply) => "/correct {spoken(reply)}"
    :counted(command, count) => "/{command.name} {count}"
    :bare(command) => "/{command.name}"
  }
}

test "after any moves, each sentence of a reply is traced to the player" (moves: Moves) {
  script = moves.map(move => move.typed()) + ["Where is the goose?", "/why"]
  lines = last_output(script.join("\n")).lines()
  expect (lines.size == 2) == lines[1].ends_with("blinks at you.")
  for at, line in lines {
    if line.starts_with("Where ") { expect lines[at + 1].starts_with("  Your ") }
  }
}

test "any text can be a lesson and a question" (question: Text, reply: Text, asked: Text) {
  lesson = lessons.parse(question, reply) else return
  var game = Session()
  for command in [Command.teach(lesson), :teach_samples, :train(2), :chat(words.parse(asked))] {
    _ = game.run(command)
  }

  expect game.run(:explain(none)).any(line => line.starts_with("  Your lesson "))
}
