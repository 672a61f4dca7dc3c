import server/scenarios
import ./helpers { last_output, one_lesson }
import ./main { expect_game }

// These two let other subjects' tests reach a game's robots.
pub fn game_with(plan: Plan) -> Session { Session { line: Lineage(plan) } }
pub fn line_of(game: Session) -> Lineage { game.line }

test "teaching, chatting and forgetting" with scenarios {
  expect_game(
    """
      /lessons
      Hello => Good day.

      /teach hello! => Go away.
      Hello
      /lessons
      /forget 2
      Hello
      /quit
      Hello
      """,
    """
      You haven't taught Robot 1 anything yet.
      Robot 1 learns lesson 1.
      Robot 1 learns lesson 2.
      It conflicts with lesson 1. The later one wins.
      Robot 1: Go away.
      You taught Robot 1:
        1. Hello => Good day.
        2. hello! => Go away.
      Robot 1 forgets: hello! => Go away.
      Robot 1: Good day.
      The lobby lights go out.
      """,
  )
}

test "the player can talk to any generation, and see what it overheard" {
  expect last_output("{one_lesson}\nHello") == "Robot 3: Good day."
  expect last_output("{one_lesson}\n/talk 2\n/lessons")
    == "Robot 2 overheard Robot 1:\n  1. Hello => Good day.\n  2. Hello => Good day."
  expect last_output("{one_lesson}\n/talk 4") == "There's no Robot 4 yet. /train makes more."
}

test "changing the lessons retrains the successors" {
  expect last_output("{one_lesson}\nHello => Shoo.\n/all Hello")
    == "Robot 1: Shoo.\nRobot 2: Shoo.\nRobot 3: Shoo."
  expect last_output("{one_lesson}\n/forget 1\nHello") == "Robot 3 blinks at you."
}

test "a robot with no lessons can't train a successor" {
  expect last_output("/train")
    == "Robot 1 has nothing to pass on. Teach it first, or type /samples."
}

test "the same game gives the same robots, until it's rerolled" {
  usual = last_output("/samples\n/train 4\n/lessons")
  expect last_output("/samples\n/train 1\nHello\n/all Achoo\n/train 3\n/lessons") == usual
  expect last_output("/samples\n/train 4\n/reroll\n/lessons") != usual
}

test "any text can be a lesson and a question" (question: Text, reply: Text, asked: Text) {
  lesson = lessons.parse(question, reply) else return
  var game = Session()
  for command in [Command.teach(lesson), :teach_samples, :train(2), :chat(words.parse(asked))] {
    _ = game.run(command)
  }

  expect game.run(:explain(none)).any(line => line.starts_with("  Your lesson "))
}
