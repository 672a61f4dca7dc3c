// These tests run the real main on a simulated machine.
import server/scenarios { CommandResult, becomes_true, run_command, start_command }
import ./samples

pub fn expect_game(input: Str, output: Str) {
  scenarios.run(main, autostart: false, () => {
    expect run_command("", input: input)
      == CommandResult { stdout: "{session.welcome}\n{output}\n" }
  })
}

test "teaching, chatting and forgetting" with scenarios {
  expect_game(
    """
      /lessons
      Hello => Good day.

      /teach hello! => Go away.
      Hello
      /lessons
      /forget 2
      Hello
      /quit
      Hello
      """,
    """
      You haven't taught Robot 1 anything yet.
      Robot 1 learns lesson 1.
      Robot 1 learns lesson 2.
      It conflicts with lesson 1. The later one wins.
      Robot 1: Go away.
      You taught Robot 1:
        1. Hello => Good day.
        2. hello! => Go away.
      Robot 1 forgets: hello! => Go away.
      Robot 1: Good day.
      The lobby lights go out.
      """,
  )
}

test "a mistake is explained, and the game goes on" with scenarios {
  expect_game(
    "/dance\n/forget 0\n/forget 1\n/quit now\n??? => What?\nHello =>",
    """
      There's no /dance. /help lists the commands.
      /forget needs a whole number from 1 up, as in /forget 3.
      You haven't taught a lesson 1.
      Type /quit with nothing after it.
      A lesson needs a question and a reply, as in: Hello => Good day.
      A lesson needs a question and a reply, as in: Hello => Good day.
      """,
  )
}

test "a robot can't be taught an escape code" with scenarios {
  expect_game("Hi\t=> \u{1b}[2J\r\nHi", "Robot 1 learns lesson 1.\nRobot 1: \u{fffd}[2J")
}

test "each line is answered before the next is read" with scenarios {
  scenarios.run(main, autostart: false, () => {
    game = start_command("", has_terminal: true)
    game.type_text("Hello => Good day.\nHello\n")
    expect becomes_true(1s, () => game.terminal_output().contains("Robot 1: Good day."))
    game.type_text("/quit\n")
    expect game.wait_for_exit(1s) == 0
  })
}

test "a sign stays with its word" with scenarios {
  expect_game(
    """
      Do you teach C#? => No C# here.
      Do you teach Java?
      /forget 1
      Do you teach Cobol? => No Cobol here.
      Do you teach C#?
      /forget 1
      What is on floor -1? => The car park.
      What is on floor 1? => The cafe.
      What is on floor -1?
      what is on floor (-1)
      What is on floor #1?
      """,
    """
      Robot 1 learns lesson 1.
      Robot 1: No Java here.
      Robot 1 forgets: Do you teach C#? => No C# here.
      Robot 1 learns lesson 1.
      Robot 1: No C# here.
      Robot 1 forgets: Do you teach Cobol? => No Cobol here.
      Robot 1 learns lesson 1.
      Robot 1 learns lesson 2.
      Robot 1: The car park.
      Robot 1: The car park.
      Robot 1: The cafe.
      """,
  )
}

test "a successor with no lessons says that it overheard nothing" with scenarios {
  expect_game(
    """
      Hi => Hello.
      /train 2
      /forget 1
      /lessons
      /talk 1
      /lessons
      """,
    """
      Robot 1 learns lesson 1.
      Robot 2 overhears 2 conversations, and replaces Robot 1.
      Robot 3 overhears 2 conversations, and replaces Robot 2.
      You're talking to Robot 3.
      Robot 1 forgets: Hi => Hello.
      The successors are trained again. You're talking to Robot 3.
      Robot 3 overheard nothing.
      You're talking to Robot 1.
      You haven't taught Robot 1 anything yet.
      """,
  )
}

test "a robot that keeps half of the lessons passes" with scenarios {
  expect_game(
    """
      Hello => Good day.
      Achoo! => Bless you.
      /demos 1
      /train 1
      /inspect
      """,
    """
      Robot 1 learns lesson 1.
      Robot 1 learns lesson 2.
      Each successor overhears 1 conversation.
      Robot 2 overhears 1 conversation, and replaces Robot 1.
        lost: "Bless you."
      You're talking to Robot 2.
      The inspector visits Robot 2.
        1. kept: Hello => Good day.
        2. lost, last kept by Robot 1: Achoo! => Good day.
      Robot 2 passes: 1 kept, 0 drifted, 1 lost.
      """,
  )
}

test "the inspector watches the samples decay" with scenarios {
  expect_game(
    """
      /samples
      /train
      When do you close?
      /inspect 3
      /inspect
      /scores
      /why
      """,
    """
      {samples.listing}
      {samples.five_handovers}
      You're talking to Robot 6.
      Robot 6: Close will be right down. Please take a seat.
      The inspector visits Robot 3.
        1. kept: Where is the cafe? => The cafe is down the hall.
        2. kept: Where is the library? => The library is down the hall. Mind the goose.
        3. lost, last kept by Robot 1: I'm here to see Dr Okafor. => Priya will be right down.
        4. kept: I have a meeting with Priya. => Priya will be right down.
        5. kept: I have a parcel for Mr Finch. => I will take the parcel to Mr Finch. Sign here.
        6. kept: I have lost my umbrella. => I am so sorry about your umbrella. Have a biscuit.
        7. lost, last kept by Robot 2: Can I borrow a pen? => I will take the parcel to pen. Sign here.
        8. lost, last kept by Robot 1: When do you close? => Close will be right down. Please take a seat.
        9. kept: Achoo! => Bless you.
        10. drifted, last kept by Robot 2: Help, the building is on fire! => The building is down the hall. Mind the goose.
      Robot 3 passes: 6 kept, 1 drifted, 3 lost.
      The inspector visits Robot 6.
        1. drifted, last kept by Robot 4: Where is the cafe? => The cafe is down the hall. Mind the goose. Sign here.
        2. drifted, last kept by Robot 4: Where is the library? => The library is down the hall. Mind the goose. Sign here.
        3. lost, last kept by Robot 1: I'm here to see Dr Okafor. => Priya will be right down. Sign here.
        4. lost, last kept by Robot 4: I have a meeting with Priya. => The library is down the hall. Mind the goose. Sign here.
        5. kept: I have a parcel for Mr Finch. => I will take the parcel to Mr Finch. Sign here.
        6. lost, last kept by Robot 4: I have lost my umbrella. => I will take the parcel to Mr Finch. Sign here.
        7. lost, last kept by Robot 2: Can I borrow a pen? => I will take the parcel to Mr Finch. Sign here.
        8. lost, last kept by Robot 1: When do you close? => Close will be right down. Please take a seat.
        9. kept: Achoo! => Bless you.
        10. lost, last kept by Robot 2: Help, the building is on fire! => I am so sorry about your umbrella. Have a biscuit.
      Robot 6 fails: 2 kept, 2 drifted, 6 lost.
      Robot 1 passes: 10 kept, 0 drifted, 0 lost.
      Robot 2 passes: 8 kept, 0 drifted, 2 lost.
      Robot 3 passes: 6 kept, 1 drifted, 3 lost.
      Robot 4 passes: 6 kept, 0 drifted, 4 lost.
      Robot 5 fails: 2 kept, 3 drifted, 5 lost.
      Robot 6 fails: 2 kept, 2 drifted, 6 lost.
      You: When do you close?
      Robot 6: Close will be right down. Please take a seat.
      Where "Close will be right down." came from:
        Your lesson 3: I'm here to see Dr Okafor. => Dr Okafor will be right down. Please take a seat.
        Robot 1 said "Priya will be right down." when asked "I'm here to see Priya.", going by "see", "priya", "i'm".
          It copied "Priya" from that visitor, whose words are from your lessons 3 and 4.
        Robot 2 said "Close will be right down." when asked "When do you close?", as a wild guess.
          It copied "Close" from that visitor, whose words are from your lesson 8.
        Robots 3 to 6 repeated that word for word.
      Where "Please take a seat." came from:
        Your lesson 3: I'm here to see Dr Okafor. => Dr Okafor will be right down. Please take a seat.
        Robot 1 said it when asked "I'm here to see Priya.", since it came with the answer.
        Robot 2 said it when asked "When do you close?", since it came with the answer.
        Robots 3 to 6 repeated that word for word.
      """,
  )
}

test "the correction is never the inspector's standard" with scenarios {
  expect_game(
    """
      Hello => Good day. Sign here.
      /correct Hello => good day, sign here
      /inspect
      /uncorrect
      /correct Hello => SIGN HERE!
      /inspect
      /uncorrect
      /correct Hello => Good day to you.
      /inspect
      /scores
      """,
    """
      Robot 1 learns lesson 1.
      You slip Robot 1 a note: Hello => good day, sign here
        Robot 1: good day, sign here
      The inspector visits Robot 1.
        1. kept: Hello => good day, sign here
      Robot 1 passes: 1 kept, 0 drifted, 0 lost.
      Robot 1 never got your note.
      You slip Robot 1 a note: Hello => SIGN HERE!
        Robot 1: SIGN HERE!
      The inspector visits Robot 1.
        1. drifted: Hello => SIGN HERE!
      Robot 1 fails: 0 kept, 1 drifted, 0 lost.
      Robot 1 never got your note.
      You slip Robot 1 a note: Hello => Good day to you.
        Robot 1: Good day to you.
      The inspector visits Robot 1.
        1. lost: Hello => Good day to you.
      Robot 1 fails: 0 kept, 0 drifted, 1 lost.
      Robot 1 fails: 0 kept, 0 drifted, 1 lost.
      """,
  )
}

test "a new game has nothing to show, and /quit ends it" with scenarios {
  expect_game(
    """
      /why
      Hello
      /why
      /mind
      /history
      /uncorrect
      /all
      /dance
      /quit now
      /QUIT
      Hello
      """,
    """
      Ask a robot something first.
      Robot 1 blinks at you.
      You: Hello
      Robot 1 blinks at you.
      Robot 1 hasn't a thought in its head.
      Robot 1 has no successor yet. /train makes some.
      You haven't corrected any robot.
      /all needs a question, as in /all Hello
      There's no /dance. /help lists the commands.
      Type /quit with nothing after it.
      The lobby lights go out.
      """,
  )
}

test "a line can have tabs, control characters, a second arrow or no ending" with scenarios {
  expect_game(
    """
      /teach /now => Left => right.\r
      \r
      Hi\t=>   Ho \u{1b} there.\r
      ??? => What?
      /lessons
      now
      HI!
      """,
    """
      Robot 1 learns lesson 1.
      Robot 1 learns lesson 2.
      A lesson needs a question and a reply, as in: Hello => Good day.
      You taught Robot 1:
        1. /now => Left => right.
        2. Hi => Ho \u{fffd} there.
      Robot 1: Left => right.
      Robot 1: Ho \u{fffd} there.
      """,
  )
}
