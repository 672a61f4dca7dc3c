import server/scenarios
import ./helpers { last_output }
import ./main { expect_game }

test "/mind shows cues, blanks and habits" {
  expect last_output("/mind") == "Robot 1 hasn't a thought in its head."
  expect last_output("""
    Where is the cafe? => The cafe is upstairs. Mind the goose.
    Shut the door => It is shut. Mind the goose.
    /mind
    """)
    == """
      Robot 1 has worked out:
        [where cafe is the] => The ___ is upstairs.
        [door shut the] => It is ___.
        habit: on hearing "the", say "Mind the goose."
      """
}

test "/lessons starts by saying where the chosen robot's lessons came from" {
  robot = each(1..=3)
  is_forgotten = each(false, true)
  corrected = each(0..=3)  // There's no Robot 0, so that's no correction.
  var script = "Hi => Hello.\n/train 2"
  if corrected > 0 { script.add("\n/talk {corrected}\n/correct Bye => Farewell.") }
  if is_forgotten { script.add("\n/forget 1") }

  heading = last_output("{script}\n/talk {robot}\n/lessons").lines()[0]
  expect heading == match (robot, is_forgotten and corrected != robot) {
    (1, true) => "You haven't taught Robot 1 anything yet."
    (1, false) => "You taught Robot 1:"
    (_, true) => "Robot {robot} overheard nothing."
    (_, false) => "Robot {robot} overheard Robot {robot - 1}:"
  }
}

test "a successor with no lessons says that it overheard nothing" with scenarios {
  expect_game(
    """
      Hi => Hello.
      /train 2
      /forget 1
      /lessons
      /talk 1
      /lessons
      """,
    """
      Robot 1 learns lesson 1.
      Robot 2 overhears 2 conversations, and replaces Robot 1.
      Robot 3 overhears 2 conversations, and replaces Robot 2.
      You're talking to Robot 3.
      Robot 1 forgets: Hi => Hello.
      The successors are trained again. You're talking to Robot 3.
      Robot 3 overheard nothing.
      You're talking to Robot 1.
      You haven't taught Robot 1 anything yet.
      """,
  )
}
