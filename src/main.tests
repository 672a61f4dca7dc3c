// Reading lines and commands. These tests run the real main on a simulated machine.
import server/scenarios { CommandResult, becomes_true, run_command, start_command }
import ./helpers { last_output }

// Checks all that a game prints after its welcome. The tests of other subjects use this too.
pub fn expect_game(input: Str, output: Str) {
  scenarios.run(main, autostart: false, () => {
    expect run_command("", input: input)
      == CommandResult { stdout: "{session.welcome}\n{output}\n" }
  })
}

test "a mistake is explained, and the game goes on" with scenarios {
  expect_game(
    "/dance\n/forget 0\n/forget 1\n/quit now\n??? => What?\nHello =>",
    """
      There's no /dance. /help lists the commands.
      /forget needs a whole number from 1 up, as in /forget 3.
      You haven't taught a lesson 1.
      Type /quit with nothing after it.
      A lesson needs a question and a reply, as in: Hello => Good day.
      A lesson needs a question and a reply, as in: Hello => Good day.
      """,
  )
}

test "a robot can't be taught an escape code" with scenarios {
  expect_game("Hi\t=> \u{1b}[2J\r\nHi", "Robot 1 learns lesson 1.\nRobot 1: \u{fffd}[2J")
}

test "each line is answered before the next is read" with scenarios {
  scenarios.run(main, autostart: false, () => {
    game = start_command("", has_terminal: true)
    game.type_text("Hello => Good day.\nHello\n")
    expect becomes_true(1s, () => game.terminal_output().contains("Robot 1: Good day."))
    game.type_text("/quit\n")
    expect game.wait_for_exit(1s) == 0
  })
}

test "a new game has nothing to show, and /quit ends it" with scenarios {
  expect_game(
    """
      /why
      Hello
      /why
      /mind
      /history
      /uncorrect
      /all
      /dance
      /quit now
      /QUIT
      Hello
      """,
    """
      Ask a robot something first.
      Robot 1 blinks at you.
      You: Hello
      Robot 1 blinks at you.
      Robot 1 hasn't a thought in its head.
      Robot 1 has no successor yet. /train makes some.
      You haven't corrected any robot.
      /all needs a question, as in /all Hello
      There's no /dance. /help lists the commands.
      Type /quit with nothing after it.
      The lobby lights go out.
      """,
  )
}

test "a line can have tabs, control characters, a second arrow or no ending" with scenarios {
  expect_game(
    """
      /teach /now => Left => right.\r
      \r
      Hi\t=>   Ho \u{1b} there.\r
      ??? => What?
      /lessons
      now
      HI!
      """,
    """
      Robot 1 learns lesson 1.
      Robot 1 learns lesson 2.
      A lesson needs a question and a reply, as in: Hello => Good day.
      You taught Robot 1:
        1. /now => Left => right.
        2. Hi => Ho \u{fffd} there.
      Robot 1: Left => right.
      Robot 1: Ho \u{fffd} there.
      """,
  )
}

test "/help lists the inspector's commands and the pins'" {
  expect last_output("/help").contains(each("/inspect [N] ", "/scores ", "/pin N ", "/unpin N "))
}
