// These tests run the real main on a simulated machine.
import server/scenarios { CommandResult, becomes_true, run_command, start_command }

fn expect_game(input: Str, output: Str) {
  scenarios.run(main, autostart: false, () => {
    expect run_command("", input: input)
      == CommandResult { stdout: "{session.welcome}\n{output}\n" }
  })
}

test "teaching, chatting and forgetting" with scenarios {
  expect_game(
    """
      /lessons
      Hello => Good day.

      /teach hello! => Go away.
      Hello
      /lessons
      /forget 2
      Hello
      /quit
      Hello
      """,
    """
      You haven't taught Robot 1 anything yet.
      Robot 1 learns lesson 1.
      Robot 1 learns lesson 2.
      It conflicts with lesson 1. The later one wins.
      Robot 1: Go away.
      You taught Robot 1:
        1. Hello => Good day.
        2. hello! => Go away.
      Robot 1 forgets: hello! => Go away.
      Robot 1: Good day.
      The lobby lights go out.
      """,
  )
}

test "a mistake is explained, and the game goes on" with scenarios {
  expect_game(
    "/dance\n/forget 0\n/forget 1\n/quit now\n??? => What?\nHello =>",
    """
      There's no /dance. /help lists the commands.
      /forget needs a whole number from 1 up, as in /forget 3.
      You haven't taught a lesson 1.
      Type /quit with nothing after it.
      A lesson needs a question and a reply, as in: Hello => Good day.
      A lesson needs a question and a reply, as in: Hello => Good day.
      """,
  )
}

test "a robot can't be taught an escape code" with scenarios {
  expect_game("Hi\t=> \u{1b}[2J\r\nHi", "Robot 1 learns lesson 1.\nRobot 1: \u{fffd}[2J")
}

test "each line is answered before the next is read" with scenarios {
  scenarios.run(main, autostart: false, () => {
    game = start_command("", has_terminal: true)
    game.type_text("Hello => Good day.\nHello\n")
    expect becomes_true(1s, () => game.terminal_output().contains("Robot 1: Good day."))
    game.type_text("/quit\n")
    expect game.wait_for_exit(1s) == 0
  })
}

test "a new subject goes in the blank of the one that it replaces" with scenarios {
  expect_game(
    """
      Is the cafe open? => Yes, the cafe is open.
      Is the gym open?
      Is the swimming pool open?
      Is the cafe busy?
      Is the cafe open?
      """,
    """
      Robot 1 learns lesson 1.
      Robot 1: Yes, the gym is open.
      Robot 1: Yes, the swimming pool is open.
      Robot 1: Yes, the cafe is busy.
      Robot 1: Yes, the cafe is open.
      """,
  )
}

test "a new subject doesn't take the next blank's words with it" with scenarios {
  expect_game(
    """
      Is Tom free? => Tom is free at two.
      Is Sam free?
      Is Dr Lee free?
      /forget 1
      Has my parcel arrived? => Your parcel has not arrived.
      Has my taxi arrived?
      /forget 1
      Is floor 2 open? => Yes, floor 2 is open.
      Is floor 3 open?
      Is floor -1 open?
      /forget 1
      """,
    """
      Robot 1 learns lesson 1.
      Robot 1: Sam is free at two.
      Robot 1: Dr Lee is free at two.
      Robot 1 forgets: Is Tom free? => Tom is free at two.
      Robot 1 learns lesson 1.
      Robot 1: Your taxi has not arrived.
      Robot 1 forgets: Has my parcel arrived? => Your parcel has not arrived.
      Robot 1 learns lesson 1.
      Robot 1: Yes, floor 3 is open.
      Robot 1: Yes, floor -1 is open.
      Robot 1 forgets: Is floor 2 open? => Yes, floor 2 is open.
      """,
  )
}

test "a name is copied with its initials" with scenarios {
  expect_game(
    """
      I am here to see Tom. => Tom will be right down.
      I am here to see Mr. A. Smith.
      I am here to see J. K. Rowling.
      I am here to see Mr X.
      """,
    """
      Robot 1 learns lesson 1.
      Robot 1: Mr. A. Smith will be right down.
      Robot 1: J. K. Rowling will be right down.
      Robot 1: Mr X will be right down.
      """,
  )
}

test "a title and an initial don't become policy" with scenarios {
  expect_game(
    """
      Who is the boss? => Mr. J. Smith is the boss.
      Who signs? => Mr. J. Brown signs.
      Who cleans? => Mr. J. Green cleans.
      /mind
      Who is the chef?
      """,
    """
      Robot 1 learns lesson 1.
      Robot 1 learns lesson 2.
      Robot 1 learns lesson 3.
      Robot 1 has worked out:
        [boss who is the] => Mr. J. Smith is the ___.
        [signs who] => Mr. J. Brown ___.
        [cleans who] => Mr. J. Green ___.
      Robot 1: Mr. J. Smith is the chef.
      """,
  )
}

test "a sign stays with its word" with scenarios {
  expect_game(
    """
      Do you teach C#? => No C# here.
      Do you teach Java?
      /forget 1
      Do you teach Cobol? => No Cobol here.
      Do you teach C#?
      /forget 1
      What is on floor -1? => The car park.
      What is on floor 1? => The cafe.
      What is on floor -1?
      what is on floor (-1)
      What is on floor #1?
      """,
    """
      Robot 1 learns lesson 1.
      Robot 1: No Java here.
      Robot 1 forgets: Do you teach C#? => No C# here.
      Robot 1 learns lesson 1.
      Robot 1: No C# here.
      Robot 1 forgets: Do you teach Cobol? => No Cobol here.
      Robot 1 learns lesson 1.
      Robot 1 learns lesson 2.
      Robot 1: The car park.
      Robot 1: The car park.
      Robot 1: The cafe.
      """,
  )
}

test "a successor with no lessons says that it overheard nothing" with scenarios {
  expect_game(
    """
      Hi => Hello.
      /train 2
      /forget 1
      /lessons
      /talk 1
      /lessons
      """,
    """
      Robot 1 learns lesson 1.
      Robot 2 overhears 2 conversations, and replaces Robot 1.
      Robot 3 overhears 2 conversations, and replaces Robot 2.
      You're talking to Robot 3.
      Robot 1 forgets: Hi => Hello.
      The successors are trained again. You're talking to Robot 3.
      Robot 3 overheard nothing.
      You're talking to Robot 1.
      You haven't taught Robot 1 anything yet.
      """,
  )
}

test "a reply that the player overruled is not reported as lost" with scenarios {
  expect_game(
    """
      Hi => Hello.
      Hi => Go away.
      /train 2
      /history
      """,
    """
      Robot 1 learns lesson 1.
      Robot 1 learns lesson 2.
      It conflicts with lesson 1. The later one wins.
      Robot 2 overhears 3 conversations, and replaces Robot 1.
      Robot 3 overhears 3 conversations, and replaces Robot 2.
      You're talking to Robot 3.
      Robot 2 overhears 3 conversations, and replaces Robot 1.
      Robot 3 overhears 3 conversations, and replaces Robot 2.
      """,
  )
}

test "a robot that keeps half of the lessons passes" with scenarios {
  expect_game(
    """
      Hello => Good day.
      Achoo! => Bless you.
      /demos 1
      /train 1
      /inspect
      """,
    """
      Robot 1 learns lesson 1.
      Robot 1 learns lesson 2.
      Each successor overhears 1 conversation.
      Robot 2 overhears 1 conversation, and replaces Robot 1.
        lost: "Bless you."
      You're talking to Robot 2.
      The inspector visits Robot 2.
        1. kept: Hello => Good day.
        2. lost, last kept by Robot 1: Achoo! => Good day.
      Robot 2 passes: 1 kept, 0 drifted, 1 lost.
      """,
  )
}
