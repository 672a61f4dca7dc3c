// The one correction: giving it, passing it on and taking it back.
import server/scenarios
import ./helpers {
  EarlyGeneration, Exchanges, Tokens, last_output, lessons_from, one_lesson, spoken, trained,
}
import ./lessons
import ./lineage { Correction, Plan }
import ./main { expect_game }

// ## Giving it

test "a correction needs a question and a reply" {
  for script in ["/correct Shoo.", "Hello\n/correct", "???\n/correct Shoo."] {
    expect last_output(script).starts_with("Ask a question and type /correct")
  }
}

test "a question with an arrow can't be corrected, since its lesson wouldn't read back" {
  expect last_output("/all Left => right?\n/correct Shoo.")
    .starts_with("Ask a question and type /correct")
}

test "a correction to Robot 1 outranks a later lesson, and the player is told" {
  script = "/correct Hello => Shoo.\nHello => Good day."
  expect last_output(script).ends_with("Your correction still has the last word on that question.")
  expect last_output("{script}\nHello") == "Robot 1: Shoo."
}

// ## Passing it on

test "a correction is passed on, and can be traced" {
  corrected = "{one_lesson}\n/talk 2\nBye\n/correct Farewell."
  expect last_output(corrected)
    == "You slip Robot 2 a note: Bye => Farewell.\n  Robot 2: Farewell.\n  Robot 3: Farewell."
  expect last_output("{corrected}\n/why 3").lines()[3..] == [
    "  Your correction to Robot 2: Bye => Farewell.",
    "  Robots 2 to 3 repeated that word for word.",
  ]
  expect last_output("{corrected}\n/lessons").ends_with("\n  And your correction: Bye => Farewell.")
}

test "a correction is obeyed, reaches the next robot, and changes no earlier one" (
  exchanges: Exchanges,
  question: Tokens,
  reply: Tokens,
  generation: EarlyGeneration,
  seed: Int,
) {
  lesson = lessons.parse(spoken(question), spoken(reply)) else return
  plan = Plan { taught: lessons_from(exchanges), seed }
  before = trained(plan, 4)
  var after = copy before
  after.retrain(Plan { ..plan, correction: Correction { generation, lesson } })

  expect after.generations[..generation] == before.generations[..generation]
  expect lineage.said(after.generations[generation], spoken(question)) == spoken(reply)
  if not plan.taught.is_empty() {
    expect lineage.said(after.generations[generation + 1], spoken(question)) == spoken(reply)
  }
}

// ## Taking it back

test "there's one correction, until it's taken back" {
  corrected = "{one_lesson}\n/correct Hello => Shoo."
  expect last_output("{corrected}\n/talk 1\n/correct Hi => Ho.")
    == "You gave your one correction to Robot 3. /uncorrect takes it back."
  expect last_output("{corrected}\n/uncorrect\nHello") == "Robot 3: Good day."
  expect last_output("{corrected}\n/uncorrect\n/correct Hello => Ho.\nHello") == "Robot 3: Ho."
  expect last_output("/uncorrect") == "You haven't corrected any robot."
}

test "taking the correction back restores every robot" {
  corrected = "/samples\n/train 4\n/talk 2\nAchoo\n/correct Shoo.\n/uncorrect\n/talk 5"
  expect last_output("{corrected}\n/lessons") == last_output("/samples\n/train 4\n/lessons")
}

test "a correction is traced, listed, taken back and given again" with scenarios {
  expect_game(
    """
      Hello => Good day.
      /train 2
      /talk 2
      Bye
      /correct Farewell.
      /why 3
      /why 1
      /lessons
      /correct Hello => Shoo.
      /uncorrect
      /talk 1
      /correct Hello => Shoo.
      Hello => Welcome.
      Hello
      """,
    """
      Robot 1 learns lesson 1.
      Robot 2 overhears 2 conversations, and replaces Robot 1.
      Robot 3 overhears 2 conversations, and replaces Robot 2.
      You're talking to Robot 3.
      You're talking to Robot 2.
      Robot 2: Good day.
      You slip Robot 2 a note: Bye => Farewell.
        Robot 2: Farewell.
        Robot 3: Farewell.
      You: Bye
      Robot 3: Farewell.
      Where "Farewell." came from:
        Your correction to Robot 2: Bye => Farewell.
        Robots 2 to 3 repeated that word for word.
      You: Bye
      Robot 1: Good day.
      Where "Good day." came from:
        Your lesson 1: Hello => Good day.
        Robot 1 said it to you, as a wild guess.
      Robot 2 overheard Robot 1:
        1. Hello => Good day.
        2. Hello => Good day.
        And your correction: Bye => Farewell.
      You gave your one correction to Robot 2. /uncorrect takes it back.
      Robot 2 never got your note.
      The successors are trained again. You're talking to Robot 2.
      You're talking to Robot 1.
      You slip Robot 1 a note: Hello => Shoo.
        Robot 1: Shoo.
        Robot 2: Shoo.
        Robot 3: Shoo.
      Robot 1 learns lesson 2.
      It conflicts with lesson 1. The later one wins.
      Your correction still has the last word on that question.
      The successors are trained again. You're talking to Robot 1.
      Robot 1: Shoo.
      """,
  )
}
