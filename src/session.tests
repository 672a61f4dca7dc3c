import ./helpers { last_output, one_lesson }

test "the samples are added once, and don't overrule the player" {
  expect last_output("Achoo => Cover your mouth.\n/samples\n/samples").lines().size == 11
  expect last_output("Achoo => Cover your mouth.\n/samples\nAchoo") == "Robot 1: Cover your mouth."
}

test "/mind shows cues, blanks and habits" {
  expect last_output("/mind") == "Robot 1 hasn't a thought in its head."
  expect last_output("""
    Where is the cafe? => The cafe is upstairs. Mind the goose.
    Shut the door => It is shut. Mind the goose.
    /mind
    """)
    == """
      Robot 1 has worked out:
        [where cafe is the] => The ___ is upstairs.
        [door shut the] => It is ___.
        habit: on hearing "the", say "Mind the goose."
      """
}

test "the player can talk to any generation, and see what it overheard" {
  expect last_output("{one_lesson}\nHello") == "Robot 3: Good day."
  expect last_output("{one_lesson}\n/talk 2\n/lessons")
    == "Robot 2 overheard Robot 1:\n  1. Hello => Good day.\n  2. Hello => Good day."
  expect last_output("{one_lesson}\n/talk 4") == "There's no Robot 4 yet. /train makes more."
}

test "changing the lessons retrains the successors" {
  expect last_output("{one_lesson}\nHello => Shoo.\n/all Hello")
    == "Robot 1: Shoo.\nRobot 2: Shoo.\nRobot 3: Shoo."
  expect last_output("{one_lesson}\n/forget 1\nHello") == "Robot 3 blinks at you."
}

test "a successor answers like a new Robot 1 that's taught its /lessons line for line" {
  game = """
    When do you close? => We close at 5 p.m.
    Where is the cafe? => The cafe is upstairs. Mind the step.
    Where is the gym? => The gym is upstairs. Mind the step.
    /train 1
    """
  listed = last_output("{game}\n/lessons")
  twin = listed.lines()[1..].map(line => "{line.cut_text(". ").1 else panic("no number")}")
  expect last_output("{game}\nWhen do you open?") == "Robot 2: We close at 5 p.m. Mind the step."
  expect last_output("{twin.join("\n")}\nWhen do you open?")
    == "Robot 1: We close at 5 p.m. Mind the step."
}

test "a robot with no lessons can't train a successor" {
  expect last_output("/train")
    == "Robot 1 has nothing to pass on. Teach it first, or type /samples."
}

test "the same game gives the same robots, until it's rerolled" {
  usual = last_output("/samples\n/train 4\n/lessons")
  expect last_output("/samples\n/train 1\nHello\n/all Achoo\n/train 3\n/lessons") == usual
  expect last_output("/samples\n/train 4\n/reroll\n/lessons") != usual
}

test "/why traces each sentence, and says which words were copied" {
  expect last_output("/why") == "Ask a robot something first."
  expect last_output("Any tea? => No tea. Sorry!\n/train 3\nAny soup?\n/why") == """
    You: Any soup?
    Robot 4: No soup. Sorry!
    Where "No soup." came from:
      Your lesson 1: Any tea? => No tea. Sorry!
      Robots 1 to 3 repeated that word for word.
      Robot 4 said "No soup." to you, going by "any".
        It copied "soup" from your question.
    Where "Sorry!" came from:
      Your lesson 1: Any tea? => No tea. Sorry!
      Robots 1 to 3 repeated that word for word.
      Robot 4 said it to you, out of a habit set off by "any".
    """
}

test "/why shows the visitor who changed a sentence" {
  expect last_output("/samples\n/train 7\n/all Where is my mum?\n/why 7").contains("""
      Robot 5 said "The cafe is down the hall." when asked "Where is the cafe?", going by "where", "is", "the".
        It copied "cafe" from that visitor, whose words are from your lesson 1.
    """)
}

test "/help lists the inspector's commands and the pins'" {
  expect last_output("/help").contains(each("/inspect [N] ", "/scores ", "/pin N ", "/unpin N "))
}

test "/lessons starts by saying where the chosen robot's lessons came from" {
  robot = each(1..=3)
  is_forgotten = each(false, true)
  corrected = each(0..=3)  // There's no Robot 0, so that's no correction.
  var script = "Hi => Hello.\n/train 2"
  if corrected > 0 { script.add("\n/talk {corrected}\n/correct Bye => Farewell.") }
  if is_forgotten { script.add("\n/forget 1") }

  heading = last_output("{script}\n/talk {robot}\n/lessons").lines()[0]
  expect heading == match (robot, is_forgotten and corrected != robot) {
    (1, true) => "You haven't taught Robot 1 anything yet."
    (1, false) => "You taught Robot 1:"
    (_, true) => "Robot {robot} overheard nothing."
    (_, false) => "Robot {robot} overheard Robot {robot - 1}:"
  }
}

test "a successor overhears three conversations for every two lessons, rounded up" {
  expect last_output("/samples\n/train 1").starts_with("Robot 2 overhears 15 conversations,")
  expect last_output("Hi => Ho.\n/train 1").starts_with("Robot 2 overhears 2 conversations,")
}

test "any text can be a lesson and a question" (question: Text, reply: Text, asked: Text) {
  lesson = lessons.parse(question, reply) else return
  var game = Session()
  for command in [Command.teach(lesson), :teach_samples, :train(2), :chat(words.parse(asked))] {
    _ = game.run(command)
  }

  expect game.run(:explain(none)).any(line => line.starts_with("  Your lesson "))
}

// These two let other subjects' tests reach a game's robots.
pub fn game_with(plan: Plan) -> Session { Session { line: Lineage(plan) } }
pub fn line_of(game: Session) -> Lineage { game.line }
