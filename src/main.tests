// Reading lines and commands. These tests run the real main on a simulated machine.
import server/scenarios { CommandResult, becomes_true, run_command, start_command }
import ./helpers { last_output }

// Checks all that a game prints after its welcome. The tests of other subjects use this too.
pub fn expect_game(input: Str, output: Str) {
  scenarios.run(main, autostart: false, () => {
    expect run_command("", input: input)
      == CommandResult { stdout: "{session.welcome}\n{output}\n" }
  })
}

test "the short game in README.md runs as shown" with scenarios {
  expect_game(
    """
      Where is the cafe? => The cafe is down the hall. Mind the goose.
      Achoo! => Bless you.
      Where is the gym?
      /demos 2
      /train 3
      /all Achoo!
      /why
      /correct Bless you.
      """,
    """
      Robot 1 learns lesson 1.
      Robot 1 learns lesson 2.
      Robot 1: The gym is down the hall. Mind the goose.
      Each successor overhears 2 conversations.
      Robot 2 overhears 2 conversations, and replaces Robot 1.
      Robot 3 overhears 2 conversations, and replaces Robot 2.
        lost: "Bless you."
        new habit: on hearing "where", say "Mind the goose."
      Robot 4 overhears 2 conversations, and replaces Robot 3.
      You're talking to Robot 4.
      Robot 1: Bless you.
      Robot 2: Bless you.
      Robot 3: The cafe is down the hall. Mind the goose.
      Robot 4: The cafe is down the hall. Mind the goose.
      You: Achoo!
      Robot 4: The cafe is down the hall. Mind the goose.
      Where "The cafe is down the hall." came from:
        Your lesson 1: Where is the cafe? => The cafe is down the hall. Mind the goose.
        Robot 1 said it when asked "Where is the cafe? Achoo!", going by "where", "cafe", "is".
        Robots 2 to 3 repeated that word for word.
        Robot 4 said it to you, going by "achoo".
      Where "Mind the goose." came from:
        Your lesson 1: Where is the cafe? => The cafe is down the hall. Mind the goose.
        Robot 1 said it when asked "Where is the cafe? Achoo!", since it came with the answer.
        Robots 2 to 3 repeated that word for word.
        Robot 4 said it to you, since it came with the answer.
      You slip Robot 4 a note: Achoo! => Bless you.
        Robot 4: Bless you.
      """,
  )
}

test "so does its longer game" {
  expect last_output("/samples\n/train\nWhere is the toilet?")
    == "Robot 6: The toilet is down the hall. Mind the goose. Sign here."
}

test "a mistake is explained, and the game goes on" with scenarios {
  expect_game(
    "/dance\n/forget 0\n/forget 1\n/quit now\n??? => What?\nHello =>",
    """
      There's no /dance. /help lists the commands.
      /forget needs a whole number from 1 up, as in /forget 3.
      You haven't taught a lesson 1.
      Type /quit with nothing after it.
      A lesson needs a question and a reply, as in: Hello => Good day.
      A lesson needs a question and a reply, as in: Hello => Good day.
      """,
  )
}

test "a robot can't be taught an escape code" with scenarios {
  expect_game("Hi\t=> \u{1b}[2J\r\nHi", "Robot 1 learns lesson 1.\nRobot 1: \u{fffd}[2J")
}

test "each line is answered before the next is read" with scenarios {
  scenarios.run(main, autostart: false, () => {
    game = start_command("", has_terminal: true)
    game.type_text("Hello => Good day.\nHello\n")
    expect becomes_true(1s, () => game.terminal_output().contains("Robot 1: Good day."))
    game.type_text("/quit\n")
    expect game.wait_for_exit(1s) == 0
  })
}

test "a new game has nothing to show, and /quit ends it" with scenarios {
  expect_game(
    """
      /why
      Hello
      /why
      /mind
      /history
      /uncorrect
      /all
      /dance
      /quit now
      /QUIT
      Hello
      """,
    """
      Ask a robot something first.
      Robot 1 blinks at you.
      You: Hello
      Robot 1 blinks at you.
      Robot 1 hasn't a thought in its head.
      Robot 1 has no successor yet. /train makes some.
      You haven't corrected any robot.
      /all needs a question, as in /all Hello
      There's no /dance. /help lists the commands.
      Type /quit with nothing after it.
      The lobby lights go out.
      """,
  )
}

test "a line can have tabs, control characters, a second arrow or no ending" with scenarios {
  expect_game(
    """
      /teach /now => Left => right.\r
      \r
      Hi\t=>   Ho \u{1b} there.\r
      ??? => What?
      /lessons
      now
      HI!
      """,
    """
      Robot 1 learns lesson 1.
      Robot 1 learns lesson 2.
      A lesson needs a question and a reply, as in: Hello => Good day.
      You taught Robot 1:
        1. /now => Left => right.
        2. Hi => Ho \u{fffd} there.
      Robot 1: Left => right.
      Robot 1: Ho \u{fffd} there.
      """,
  )
}

test "/help lists the inspector's commands and the pins'" {
  expect last_output("/help").contains(each("/inspect [N] ", "/scores ", "/pin N ", "/unpin N "))
}
