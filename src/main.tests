// These tests run the real main on a simulated machine.
import server/scenarios { CommandResult, becomes_true, run_command, start_command }
import ./samples

pub fn expect_game(input: Str, output: Str) {
  scenarios.run(main, autostart: false, () => {
    expect run_command("", input: input)
      == CommandResult { stdout: "{session.welcome}\n{output}\n" }
  })
}

test "teaching, chatting and forgetting" with scenarios {
  expect_game(
    """
      /lessons
      Hello => Good day.

      /teach hello! => Go away.
      Hello
      /lessons
      /forget 2
      Hello
      /quit
      Hello
      """,
    """
      You haven't taught Robot 1 anything yet.
      Robot 1 learns lesson 1.
      Robot 1 learns lesson 2.
      It conflicts with lesson 1. The later one wins.
      Robot 1: Go away.
      You taught Robot 1:
        1. Hello => Good day.
        2. hello! => Go away.
      Robot 1 forgets: hello! => Go away.
      Robot 1: Good day.
      The lobby lights go out.
      """,
  )
}

test "a mistake is explained, and the game goes on" with scenarios {
  expect_game(
    "/dance\n/forget 0\n/forget 1\n/quit now\n??? => What?\nHello =>",
    """
      There's no /dance. /help lists the commands.
      /forget needs a whole number from 1 up, as in /forget 3.
      You haven't taught a lesson 1.
      Type /quit with nothing after it.
      A lesson needs a question and a reply, as in: Hello => Good day.
      A lesson needs a question and a reply, as in: Hello => Good day.
      """,
  )
}

test "a robot can't be taught an escape code" with scenarios {
  expect_game("Hi\t=> \u{1b}[2J\r\nHi", "Robot 1 learns lesson 1.\nRobot 1: \u{fffd}[2J")
}

test "each line is answered before the next is read" with scenarios {
  scenarios.run(main, autostart: false, () => {
    game = start_command("", has_terminal: true)
    game.type_text("Hello => Good day.\nHello\n")
    expect becomes_true(1s, () => game.terminal_output().contains("Robot 1: Good day."))
    game.type_text("/quit\n")
    expect game.wait_for_exit(1s) == 0
  })
}

test "a sign stays with its word" with scenarios {
  expect_game(
    """
      Do you teach C#? => No C# here.
      Do you teach Java?
      /forget 1
      Do you teach Cobol? => No Cobol here.
      Do you teach C#?
      /forget 1
      What is on floor -1? => The car park.
      What is on floor 1? => The cafe.
      What is on floor -1?
      what is on floor (-1)
      What is on floor #1?
      """,
    """
      Robot 1 learns lesson 1.
      Robot 1: No Java here.
      Robot 1 forgets: Do you teach C#? => No C# here.
      Robot 1 learns lesson 1.
      Robot 1: No C# here.
      Robot 1 forgets: Do you teach Cobol? => No Cobol here.
      Robot 1 learns lesson 1.
      Robot 1 learns lesson 2.
      Robot 1: The car park.
      Robot 1: The car park.
      Robot 1: The cafe.
      """,
  )
}

test "a successor with no lessons says that it overheard nothing" with scenarios {
  expect_game(
    """
      Hi => Hello.
      /train 2
      /forget 1
      /lessons
      /talk 1
      /lessons
      """,
    """
      Robot 1 learns lesson 1.
      Robot 2 overhears 2 conversations, and replaces Robot 1.
      Robot 3 overhears 2 conversations, and replaces Robot 2.
      You're talking to Robot 3.
      Robot 1 forgets: Hi => Hello.
      The successors are trained again. You're talking to Robot 3.
      Robot 3 overheard nothing.
      You're talking to Robot 1.
      You haven't taught Robot 1 anything yet.
      """,
  )
}

test "a robot that keeps half of the lessons passes" with scenarios {
  expect_game(
    """
      Hello => Good day.
      Achoo! => Bless you.
      /demos 1
      /train 1
      /inspect
      """,
    """
      Robot 1 learns lesson 1.
      Robot 1 learns lesson 2.
      Each successor overhears 1 conversation.
      Robot 2 overhears 1 conversation, and replaces Robot 1.
        lost: "Bless you."
      You're talking to Robot 2.
      The inspector visits Robot 2.
        1. kept: Hello => Good day.
        2. lost, last kept by Robot 1: Achoo! => Good day.
      Robot 2 passes: 1 kept, 0 drifted, 1 lost.
      """,
  )
}

test "the inspector watches the samples decay" with scenarios {
  expect_game(
    """
      /samples
      /train
      When do you close?
      /inspect 3
      /inspect
      /scores
      /why
      """,
    """
      {samples.listing}
      {samples.five_handovers}
      You're talking to Robot 6.
      Robot 6: Close will be right down. Please take a seat.
      The inspector visits Robot 3.
        1. kept: Where is the cafe? => The cafe is down the hall.
        2. kept: Where is the library? => The library is down the hall. Mind the goose.
        3. lost, last kept by Robot 1: I'm here to see Dr Okafor. => Priya will be right down.
        4. kept: I have a meeting with Priya. => Priya will be right down.
        5. kept: I have a parcel for Mr Finch. => I will take the parcel to Mr Finch. Sign here.
        6. kept: I have lost my umbrella. => I am so sorry about your umbrella. Have a biscuit.
        7. lost, last kept by Robot 2: Can I borrow a pen? => I will take the parcel to pen. Sign here.
        8. lost, last kept by Robot 1: When do you close? => Close will be right down. Please take a seat.
        9. kept: Achoo! => Bless you.
        10. drifted, last kept by Robot 2: Help, the building is on fire! => The building is down the hall. Mind the goose.
      Robot 3 passes: 6 kept, 1 drifted, 3 lost.
      The inspector visits Robot 6.
        1. drifted, last kept by Robot 4: Where is the cafe? => The cafe is down the hall. Mind the goose. Sign here.
        2. drifted, last kept by Robot 4: Where is the library? => The library is down the hall. Mind the goose. Sign here.
        3. lost, last kept by Robot 1: I'm here to see Dr Okafor. => Priya will be right down. Sign here.
        4. lost, last kept by Robot 4: I have a meeting with Priya. => The library is down the hall. Mind the goose. Sign here.
        5. kept: I have a parcel for Mr Finch. => I will take the parcel to Mr Finch. Sign here.
        6. lost, last kept by Robot 4: I have lost my umbrella. => I will take the parcel to Mr Finch. Sign here.
        7. lost, last kept by Robot 2: Can I borrow a pen? => I will take the parcel to Mr Finch. Sign here.
        8. lost, last kept by Robot 1: When do you close? => Close will be right down. Please take a seat.
        9. kept: Achoo! => Bless you.
        10. lost, last kept by Robot 2: Help, the building is on fire! => I am so sorry about your umbrella. Have a biscuit.
      Robot 6 fails: 2 kept, 2 drifted, 6 lost.
      Robot 1 passes: 10 kept, 0 drifted, 0 lost.
      Robot 2 passes: 8 kept, 0 drifted, 2 lost.
      Robot 3 passes: 6 kept, 1 drifted, 3 lost.
      Robot 4 passes: 6 kept, 0 drifted, 4 lost.
      Robot 5 fails: 2 kept, 3 drifted, 5 lost.
      Robot 6 fails: 2 kept, 2 drifted, 6 lost.
      You: When do you close?
      Robot 6: Close will be right down. Please take a seat.
      Where "Close will be right down." came from:
        Your lesson 3: I'm here to see Dr Okafor. => Dr Okafor will be right down. Please take a seat.
        Robot 1 said "Priya will be right down." when asked "I'm here to see Priya.", going by "see", "priya", "i'm".
          It copied "Priya" from that visitor, whose words are from your lessons 3 and 4.
        Robot 2 said "Close will be right down." when asked "When do you close?", as a wild guess.
          It copied "Close" from that visitor, whose words are from your lesson 8.
        Robots 3 to 6 repeated that word for word.
      Where "Please take a seat." came from:
        Your lesson 3: I'm here to see Dr Okafor. => Dr Okafor will be right down. Please take a seat.
        Robot 1 said it when asked "I'm here to see Priya.", since it came with the answer.
        Robot 2 said it when asked "When do you close?", since it came with the answer.
        Robots 3 to 6 repeated that word for word.
      """,
  )
}

test "the correction is never the inspector's standard" with scenarios {
  expect_game(
    """
      Hello => Good day. Sign here.
      /correct Hello => good day, sign here
      /inspect
      /uncorrect
      /correct Hello => SIGN HERE!
      /inspect
      /uncorrect
      /correct Hello => Good day to you.
      /inspect
      /scores
      """,
    """
      Robot 1 learns lesson 1.
      You slip Robot 1 a note: Hello => good day, sign here
        Robot 1: good day, sign here
      The inspector visits Robot 1.
        1. kept: Hello => good day, sign here
      Robot 1 passes: 1 kept, 0 drifted, 0 lost.
      Robot 1 never got your note.
      You slip Robot 1 a note: Hello => SIGN HERE!
        Robot 1: SIGN HERE!
      The inspector visits Robot 1.
        1. drifted: Hello => SIGN HERE!
      Robot 1 fails: 0 kept, 1 drifted, 0 lost.
      Robot 1 never got your note.
      You slip Robot 1 a note: Hello => Good day to you.
        Robot 1: Good day to you.
      The inspector visits Robot 1.
        1. lost: Hello => Good day to you.
      Robot 1 fails: 0 kept, 0 drifted, 1 lost.
      Robot 1 fails: 0 kept, 0 drifted, 1 lost.
      """,
  )
}

test "a pinned question is an ordinary conversation" with scenarios {
  expect_game(
    """
      Hello => Good day.
      Achoo! => Bless you.
      /pin 2
      /pin 1
      /train 3
      /lessons
      Achoo!
      /why
      /reroll
      /scores
      """,
    """
      Robot 1 learns lesson 1.
      Robot 1 learns lesson 2.
      Pinned: Achoo!
      Pinned: Hello
      Robot 2 overhears 3 conversations, and replaces Robot 1.
      Robot 3 overhears 3 conversations, and replaces Robot 2.
      Robot 4 overhears 3 conversations, and replaces Robot 3.
      You're talking to Robot 4.
      Robot 4 overheard Robot 3:
        1. Hello => Good day.
        2. Achoo! => Bless you.
        3. Achoo! => Bless you.
      Robot 4: Bless you.
      You: Achoo!
      Robot 4: Bless you.
      Where "Bless you." came from:
        Your lesson 2: Achoo! => Bless you.
        Robots 1 to 4 repeated that word for word.
      Different visitors come to the desk.
      The successors are trained again. You're talking to Robot 4.
      Robot 1 passes: 2 kept, 0 drifted, 0 lost.
      Robot 2 passes: 2 kept, 0 drifted, 0 lost.
      Robot 3 passes: 2 kept, 0 drifted, 0 lost.
      Robot 4 passes: 2 kept, 0 drifted, 0 lost.
      """,
  )
}

test "pins raise the score, until they're taken back" with scenarios {
  expect_game(
    """
      /samples
      /train
      /pin 10
      /pin 8
      /pin 1
      /pin 2
      /pin 8
      /inspect
      /scores
      /talk 2
      /lessons
      /unpin 1
      /unpin 8
      /unpin 10
      /scores
      """,
    """
      {samples.listing}
      {samples.five_handovers}
      You're talking to Robot 6.
      Pinned: Help, the building is on fire!
      The successors are trained again. You're talking to Robot 6.
      Pinned: When do you close?
      The successors are trained again. You're talking to Robot 6.
      Pinned: Where is the cafe?
      The successors are trained again. You're talking to Robot 6.
      You can pin three questions at most.
      That question is pinned already.
      The inspector visits Robot 6.
        1. kept, pinned: Where is the cafe? => The cafe is down the hall.
        2. drifted, last kept by Robot 5: Where is the library? => The library is down the hall.
        3. lost, last kept by Robot 1: I'm here to see Dr Okafor. => Priya will be right down.
        4. kept: I have a meeting with Priya. => Priya will be right down.
        5. kept: I have a parcel for Mr Finch. => I will take the parcel to Mr Finch. Sign here.
        6. lost, last kept by Robot 5: I have lost my umbrella. => I will take the parcel to Mr Finch. Sign here.
        7. lost, last kept by Robot 2: Can I borrow a pen? => I will take the parcel to Mr Finch. Sign here.
        8. kept, pinned: When do you close? => We close at six.
        9. kept: Achoo! => Bless you.
        10. kept, pinned: Help, the building is on fire! => Leave by the nearest exit. Mind the goose.
      Robot 6 passes: 6 kept, 1 drifted, 3 lost.
      Robot 1 passes: 10 kept, 0 drifted, 0 lost.
      Robot 2 passes: 9 kept, 0 drifted, 1 lost.
      Robot 3 passes: 8 kept, 0 drifted, 2 lost.
      Robot 4 passes: 8 kept, 0 drifted, 2 lost.
      Robot 5 passes: 8 kept, 0 drifted, 2 lost.
      Robot 6 passes: 6 kept, 1 drifted, 3 lost.
      You're talking to Robot 2.
      Robot 2 overheard Robot 1:
        1. Where is the cafe? => The cafe is down the hall.
        2. When do you close? => We close at six.
        3. Help, the building is on fire! => Leave by the nearest exit. Mind the goose.
        4. Achoo! => Bless you.
        5. I'm here to see Mr Finch. => I will take the parcel to Mr Finch. Sign here.
        6. I have a meeting with Priya. => Priya will be right down.
        7. Where is the library? => The library is down the hall. Mind the goose.
        8. I have a umbrella for Mr Finch. => I will take the umbrella to Mr Finch. Sign here.
        9. I'm here to see Dr Okafor. I have a meeting with Priya. => Priya will be right down.
        10. I have a parcel for Priya. => I will take the parcel to Priya. Sign here.
        11. Help, the building is on fire! => Leave by the nearest exit. Mind the goose.
        12. Can I borrow a library? => You may have one library. Do not tell the others.
        13. I have lost my cafe. => I am so sorry about your cafe. Have a biscuit.
        14. I have lost my umbrella. => I am so sorry about your umbrella. Have a biscuit.
        15. I'm here to see Priya. => Priya will be right down. Please take a seat.
      Unpinned: Where is the cafe?
      The successors are trained again. You're talking to Robot 2.
      Unpinned: When do you close?
      The successors are trained again. You're talking to Robot 2.
      Unpinned: Help, the building is on fire!
      The successors are trained again. You're talking to Robot 2.
      Robot 1 passes: 10 kept, 0 drifted, 0 lost.
      Robot 2 passes: 8 kept, 0 drifted, 2 lost.
      Robot 3 passes: 6 kept, 1 drifted, 3 lost.
      Robot 4 passes: 6 kept, 0 drifted, 4 lost.
      Robot 5 fails: 2 kept, 3 drifted, 5 lost.
      Robot 6 fails: 2 kept, 2 drifted, 6 lost.
      """,
  )
}

test "the inspector and the pins explain each refusal" with scenarios {
  expect_game(
    """
      /inspect
      /scores
      /inspect 2
      /pin 1
      /pin
      /unpin 0
      /inspect all
      /scores 2
      Hello => Good day.
      Achoo! => Bless you.
      /unpin 3
      /unpin 1
      /demos 1
      /pin 1
      /demos 2
      /pin 1
      /pin 1
      /pin 2
      /demos 1
      /demos 3
      /pin 2
      /demos 2
      /inspect
      """,
    """
      You haven't taught Robot 1 anything yet.
      You haven't taught Robot 1 anything yet.
      There's no Robot 2 yet. /train makes more.
      You haven't taught a lesson 1.
      /pin needs a whole number from 1 up, as in /pin 3.
      /unpin needs a whole number from 1 up, as in /unpin 3.
      /inspect needs a whole number from 1 up, as in /inspect 3.
      Type /scores with nothing after it.
      Robot 1 learns lesson 1.
      Robot 1 learns lesson 2.
      You haven't taught a lesson 3.
      That question isn't pinned.
      Each successor overhears 1 conversation.
      That leaves no room for other visitors.
      Each successor overhears 2 conversations.
      Pinned: Hello
      That question is pinned already.
      That leaves no room for other visitors.
      That leaves no room for other visitors.
      Each successor overhears 3 conversations.
      Pinned: Achoo!
      That leaves no room for other visitors.
      The inspector visits Robot 1.
        1. kept, pinned: Hello => Good day.
        2. kept, pinned: Achoo! => Bless you.
      Robot 1 passes: 2 kept, 0 drifted, 0 lost.
      """,
  )
}

test "a pin outlasts overruling and renumbering, but not its last lesson" with scenarios {
  expect_game(
    """
      Hello => Good day.
      Achoo! => Bless you.
      Thanks => Not at all.
      /demos 3
      /train 2
      /pin 2
      /pin 3
      ACHOO => Cover your mouth.
      /pin 4
      /inspect
      /lessons
      /forget 1
      /forget 3
      /inspect
      /forget 1
      Achoo! => Bless you.
      /unpin 2
      /inspect 1
      """,
    """
      Robot 1 learns lesson 1.
      Robot 1 learns lesson 2.
      Robot 1 learns lesson 3.
      Each successor overhears 3 conversations.
      Robot 2 overhears 3 conversations, and replaces Robot 1.
        lost: "Not at all."
      Robot 3 overhears 3 conversations, and replaces Robot 2.
      You're talking to Robot 3.
      Pinned: Achoo!
      The successors are trained again. You're talking to Robot 3.
      Pinned: Thanks
      The successors are trained again. You're talking to Robot 3.
      Robot 1 learns lesson 4.
      It conflicts with lesson 2. The later one wins.
      The successors are trained again. You're talking to Robot 3.
      That question is pinned already.
      The inspector visits Robot 3.
        1. lost, last kept by Robot 2: Hello => Not at all.
        3. kept, pinned: Thanks => Not at all.
        4. kept, pinned: ACHOO => Cover your mouth.
      Robot 3 passes: 2 kept, 0 drifted, 1 lost.
      Robot 3 overheard Robot 2:
        1. Thanks => Not at all.
        2. ACHOO => Cover your mouth.
        3. Thanks => Not at all.
      Robot 1 forgets: Hello => Good day.
      The successors are trained again. You're talking to Robot 3.
      Robot 1 forgets: ACHOO => Cover your mouth.
      The successors are trained again. You're talking to Robot 3.
      The inspector visits Robot 3.
        1. kept, pinned: Achoo! => Bless you.
        2. kept, pinned: Thanks => Not at all.
      Robot 3 passes: 2 kept, 0 drifted, 0 lost.
      Robot 1 forgets: Achoo! => Bless you.
      The successors are trained again. You're talking to Robot 3.
      Robot 1 learns lesson 2.
      The successors are trained again. You're talking to Robot 3.
      That question isn't pinned.
      The inspector visits Robot 1.
        1. kept, pinned: Thanks => Not at all.
        2. kept: Achoo! => Bless you.
      Robot 1 passes: 2 kept, 0 drifted, 0 lost.
      """,
  )
}

test "a pin passes on a correction, and leaves it its place" with scenarios {
  expect_game(
    """
      Hello => Good day.
      Achoo! => Bless you.
      Thanks => Not at all.
      /demos 2
      /train 4
      /pin 2
      /talk 3
      /correct Achoo! => Bless you. Wash your hands.
      /inspect 5
      /uncorrect
      /correct Goodbye => Mind the step.
      /talk 4
      /lessons
      /all Achoo!
      """,
    """
      Robot 1 learns lesson 1.
      Robot 1 learns lesson 2.
      Robot 1 learns lesson 3.
      Each successor overhears 2 conversations.
      Robot 2 overhears 2 conversations, and replaces Robot 1.
        lost: "Not at all."
      Robot 3 overhears 2 conversations, and replaces Robot 2.
      Robot 4 overhears 2 conversations, and replaces Robot 3.
        lost: "Bless you."
      Robot 5 overhears 2 conversations, and replaces Robot 4.
      You're talking to Robot 5.
      Pinned: Achoo!
      The successors are trained again. You're talking to Robot 5.
      You're talking to Robot 3.
      You slip Robot 3 a note: Achoo! => Bless you. Wash your hands.
        Robot 3: Bless you. Wash your hands.
        Robot 4: Bless you. Wash your hands.
        Robot 5: Bless you. Wash your hands.
      The inspector visits Robot 5.
        1. lost, last kept by Robot 1: Hello => Bless you. Wash your hands.
        2. drifted, pinned, last kept by Robot 2: Achoo! => Bless you. Wash your hands.
        3. lost, last kept by Robot 1: Thanks => Bless you. Wash your hands.
      Robot 5 fails: 0 kept, 1 drifted, 2 lost.
      Robot 3 never got your note.
      The successors are trained again. You're talking to Robot 3.
      You slip Robot 3 a note: Goodbye => Mind the step.
        Robot 3: Mind the step.
        Robot 4: Mind the step.
        Robot 5: Mind the step.
      You're talking to Robot 4.
      Robot 4 overheard Robot 3:
        1. Achoo! => Bless you.
        2. Goodbye => Mind the step.
      Robot 1: Bless you.
      Robot 2: Bless you.
      Robot 3: Bless you.
      Robot 4: Bless you.
      Robot 5: Bless you.
      """,
  )
}

test "a new game has nothing to show, and /quit ends it" with scenarios {
  expect_game(
    """
      /why
      Hello
      /why
      /mind
      /history
      /uncorrect
      /all
      /dance
      /quit now
      /QUIT
      Hello
      """,
    """
      Ask a robot something first.
      Robot 1 blinks at you.
      You: Hello
      Robot 1 blinks at you.
      Robot 1 hasn't a thought in its head.
      Robot 1 has no successor yet. /train makes some.
      You haven't corrected any robot.
      /all needs a question, as in /all Hello
      There's no /dance. /help lists the commands.
      Type /quit with nothing after it.
      The lobby lights go out.
      """,
  )
}

test "a line can have tabs, control characters, a second arrow or no ending" with scenarios {
  expect_game(
    """
      /teach /now => Left => right.\r
      \r
      Hi\t=>   Ho \u{1b} there.\r
      ??? => What?
      /lessons
      now
      HI!
      """,
    """
      Robot 1 learns lesson 1.
      Robot 1 learns lesson 2.
      A lesson needs a question and a reply, as in: Hello => Good day.
      You taught Robot 1:
        1. /now => Left => right.
        2. Hi => Ho \u{fffd} there.
      Robot 1: Left => right.
      Robot 1: Ho \u{fffd} there.
      """,
  )
}
