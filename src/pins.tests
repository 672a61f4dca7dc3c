// Pinned questions. pin_model.tests tries them in generated games.
import server/scenarios
import ./helpers { EarlyGeneration, last_output, lessons_in, trained }
import ./lineage { Correction, Plan, pin_for }
import ./main { expect_game }
import ./samples
import ./words

// ## Pinning and unpinning

const four_lessons = "A => One.\nB => Two.\nC => Three.\nD => Four."

test "a pin is refused for the first reason that applies" {
  full = "{four_lessons}\n/demos 4\n/pin 1\n/pin 2\n/pin 3"
  expect last_output("{full}\n/pin 5") == "You haven't taught a lesson 5."
  expect last_output("{full}\n/pin 3") == "That question is pinned already."
  expect last_output("{full}\n/pin 4") == "You can pin three questions at most."
  expect last_output("{full}\n/unpin 4") == "That question isn't pinned."
  expect last_output("{full}\n/demos 3") == "That leaves no room for other visitors."
  expect last_output("{full}\n/unpin 1\n/pin 4") == "Pinned: D"
  expect last_output("{full}\n/unpin 1\n/demos 3\n/pin 4")
    == "That leaves no room for other visitors."
}

test "the inspector and the pins explain each refusal" with scenarios {
  expect_game(
    """
      /inspect
      /scores
      /inspect 2
      /pin 1
      /pin
      /unpin 0
      /inspect all
      /scores 2
      Hello => Good day.
      Achoo! => Bless you.
      /unpin 3
      /unpin 1
      /demos 1
      /pin 1
      /demos 2
      /pin 1
      /pin 1
      /pin 2
      /demos 1
      /demos 3
      /pin 2
      /demos 2
      /inspect
      """,
    """
      You haven't taught Robot 1 anything yet.
      You haven't taught Robot 1 anything yet.
      There's no Robot 2 yet. /train makes more.
      You haven't taught a lesson 1.
      /pin needs a whole number from 1 up, as in /pin 3.
      /unpin needs a whole number from 1 up, as in /unpin 3.
      /inspect needs a whole number from 1 up, as in /inspect 3.
      Type /scores with nothing after it.
      Robot 1 learns lesson 1.
      Robot 1 learns lesson 2.
      You haven't taught a lesson 3.
      That question isn't pinned.
      Each successor overhears 1 conversation.
      That leaves no room for other visitors.
      Each successor overhears 2 conversations.
      Pinned: Hello
      That question is pinned already.
      That leaves no room for other visitors.
      That leaves no room for other visitors.
      Each successor overhears 3 conversations.
      Pinned: Achoo!
      That leaves no room for other visitors.
      The inspector visits Robot 1.
        1. kept, pinned: Hello => Good day.
        2. kept, pinned: Achoo! => Bless you.
      Robot 1 passes: 2 kept, 0 drifted, 0 lost.
      """,
  )
}

test "any lesson with a pinned question can unpin it, and is quoted in its own words" {
  taught = "Hi! => Ho.\nHI => Shoo."
  expect last_output("{taught}\n/pin 1") == "Pinned: Hi!"
  expect last_output("{taught}\n/pin 1\n/unpin 2") == "Unpinned: HI"
  expect last_output("{taught}\n/pin 2\n/unpin 1") == "Unpinned: Hi!"
}

test "a pin goes with the last lesson that has its question, even if the correction has it too" {
  pinned = "Hi! => Ho.\nHI => Shoo.\n/correct Hi => Yo.\n/pin 1\n/train 1"
  expect last_output("{pinned}\n/forget 1\n/pin 1") == "That question is pinned already."
  expect last_output("{pinned}\n/forget 1\n/forget 1\n/lessons") == "Robot 2 overheard nothing."
  expect last_output("{pinned}\n/forget 1\n/forget 1\nHi => Ho.\n/unpin 1")
    == "That question isn't pinned."
}

test "a pin outlasts overruling and renumbering, but not its last lesson" with scenarios {
  expect_game(
    """
      Hello => Good day.
      Achoo! => Bless you.
      Thanks => Not at all.
      /demos 3
      /train 2
      /pin 2
      /pin 3
      ACHOO => Cover your mouth.
      /pin 4
      /inspect
      /lessons
      /forget 1
      /forget 3
      /inspect
      /forget 1
      Achoo! => Bless you.
      /unpin 2
      /inspect 1
      """,
    """
      Robot 1 learns lesson 1.
      Robot 1 learns lesson 2.
      Robot 1 learns lesson 3.
      Each successor overhears 3 conversations.
      Robot 2 overhears 3 conversations, and replaces Robot 1.
        lost: "Not at all."
      Robot 3 overhears 3 conversations, and replaces Robot 2.
      You're talking to Robot 3.
      Pinned: Achoo!
      The successors are trained again. You're talking to Robot 3.
      Pinned: Thanks
      The successors are trained again. You're talking to Robot 3.
      Robot 1 learns lesson 4.
      It conflicts with lesson 2. The later one wins.
      The successors are trained again. You're talking to Robot 3.
      That question is pinned already.
      The inspector visits Robot 3.
        1. lost, last kept by Robot 2: Hello => Not at all.
        3. kept, pinned: Thanks => Not at all.
        4. kept, pinned: ACHOO => Cover your mouth.
      Robot 3 passes: 2 kept, 0 drifted, 1 lost.
      Robot 3 overheard Robot 2:
        1. Thanks => Not at all.
        2. ACHOO => Cover your mouth.
        3. Thanks => Not at all.
      Robot 1 forgets: Hello => Good day.
      The successors are trained again. You're talking to Robot 3.
      Robot 1 forgets: ACHOO => Cover your mouth.
      The successors are trained again. You're talking to Robot 3.
      The inspector visits Robot 3.
        1. kept, pinned: Achoo! => Bless you.
        2. kept, pinned: Thanks => Not at all.
      Robot 3 passes: 2 kept, 0 drifted, 0 lost.
      Robot 1 forgets: Achoo! => Bless you.
      The successors are trained again. You're talking to Robot 3.
      Robot 1 learns lesson 2.
      The successors are trained again. You're talking to Robot 3.
      That question isn't pinned.
      The inspector visits Robot 1.
        1. kept, pinned: Thanks => Not at all.
        2. kept: Achoo! => Bless you.
      Robot 1 passes: 2 kept, 0 drifted, 0 lost.
      """,
  )
}

// ## What successors hear

test "a pinned question is an ordinary conversation" with scenarios {
  expect_game(
    """
      Hello => Good day.
      Achoo! => Bless you.
      /pin 2
      /pin 1
      /train 3
      /lessons
      Achoo!
      /why
      /reroll
      /scores
      """,
    """
      Robot 1 learns lesson 1.
      Robot 1 learns lesson 2.
      Pinned: Achoo!
      Pinned: Hello
      Robot 2 overhears 3 conversations, and replaces Robot 1.
      Robot 3 overhears 3 conversations, and replaces Robot 2.
      Robot 4 overhears 3 conversations, and replaces Robot 3.
      You're talking to Robot 4.
      Robot 4 overheard Robot 3:
        1. Hello => Good day.
        2. Achoo! => Bless you.
        3. Achoo! => Bless you.
      Robot 4: Bless you.
      You: Achoo!
      Robot 4: Bless you.
      Where "Bless you." came from:
        Your lesson 2: Achoo! => Bless you.
        Robots 1 to 4 repeated that word for word.
      Different visitors come to the desk.
      The successors are trained again. You're talking to Robot 4.
      Robot 1 passes: 2 kept, 0 drifted, 0 lost.
      Robot 2 passes: 2 kept, 0 drifted, 0 lost.
      Robot 3 passes: 2 kept, 0 drifted, 0 lost.
      Robot 4 passes: 2 kept, 0 drifted, 0 lost.
      """,
  )
}

test "a pin passes on a correction, and leaves it its place" with scenarios {
  expect_game(
    """
      Hello => Good day.
      Achoo! => Bless you.
      Thanks => Not at all.
      /demos 2
      /train 4
      /pin 2
      /talk 3
      /correct Achoo! => Bless you. Wash your hands.
      /inspect 5
      /uncorrect
      /correct Goodbye => Mind the step.
      /talk 4
      /lessons
      /all Achoo!
      """,
    """
      Robot 1 learns lesson 1.
      Robot 1 learns lesson 2.
      Robot 1 learns lesson 3.
      Each successor overhears 2 conversations.
      Robot 2 overhears 2 conversations, and replaces Robot 1.
        lost: "Not at all."
      Robot 3 overhears 2 conversations, and replaces Robot 2.
      Robot 4 overhears 2 conversations, and replaces Robot 3.
        lost: "Bless you."
      Robot 5 overhears 2 conversations, and replaces Robot 4.
      You're talking to Robot 5.
      Pinned: Achoo!
      The successors are trained again. You're talking to Robot 5.
      You're talking to Robot 3.
      You slip Robot 3 a note: Achoo! => Bless you. Wash your hands.
        Robot 3: Bless you. Wash your hands.
        Robot 4: Bless you. Wash your hands.
        Robot 5: Bless you. Wash your hands.
      The inspector visits Robot 5.
        1. lost, last kept by Robot 1: Hello => Bless you. Wash your hands.
        2. drifted, pinned, last kept by Robot 2: Achoo! => Bless you. Wash your hands.
        3. lost, last kept by Robot 1: Thanks => Bless you. Wash your hands.
      Robot 5 fails: 0 kept, 1 drifted, 2 lost.
      Robot 3 never got your note.
      The successors are trained again. You're talking to Robot 3.
      You slip Robot 3 a note: Goodbye => Mind the step.
        Robot 3: Mind the step.
        Robot 4: Mind the step.
        Robot 5: Mind the step.
      You're talking to Robot 4.
      Robot 4 overheard Robot 3:
        1. Achoo! => Bless you.
        2. Goodbye => Mind the step.
      Robot 1: Bless you.
      Robot 2: Bless you.
      Robot 3: Bless you.
      Robot 4: Bless you.
      Robot 5: Bless you.
      """,
  )
}

test "pinned questions replace the first visitors, as they were last taught, and no others" (
  corrected: EarlyGeneration?,
  seed: Int,
) {
  taught = lessons_in("""
    Any tea? => No tea.
    Achoo! => Bless you.
    I lost a hat. => Poor hat.
    ANY TEA => No more tea.
    """)
  var plan = Plan { taught, seed }
  if corrected is some(generation) {
    plan.correction = Correction { generation, lesson: lessons_in("Bye => So long.")[0] }
  }

  pinned = Plan { ..plan, pins: [pin_for(taught[0]), pin_for(taught[1])] }
  for generation in 1..5 {
    visits = pinned.visits(generation)
    expect visits[..2].map(visit => words.show(visit.question)) == ["Achoo!", "ANY TEA"]
    expect visits[..2].map(visit => visit.basis) == [:repeated(1), :repeated(3)]
    expect visits[2..] == plan.visits(generation)[2..]
  }
}

test "a pinned answer lasts, though other visitors are made to ask the same words" (seed: Int) {
  taught = lessons_in("""
    Any tea? => No tea.
    Any soup? => Try the soup.
    Hello => Good day.
    Hello, any tea? => Shoo.
    """)
  pins = [pin_for(taught[0]), pin_for(taught[3])]
  plan = Plan { taught, demonstrations: each(3, 12), seed, pins }
  for generation in trained(plan, 4).generations {
    expect lineage.said(generation, "any TEA") == "No tea."
    expect lineage.said(generation, "Hello? Any tea?") == "Shoo."
  }
}

// ## Scores

test "pins raise the score, until they're taken back" with scenarios {
  expect_game(
    """
      /samples
      /train
      /pin 10
      /pin 8
      /pin 1
      /pin 2
      /pin 8
      /inspect
      /scores
      /talk 2
      /lessons
      /unpin 1
      /unpin 8
      /unpin 10
      /scores
      """,
    """
      {samples.listing}
      {samples.five_handovers}
      You're talking to Robot 6.
      Pinned: Help, the building is on fire!
      The successors are trained again. You're talking to Robot 6.
      Pinned: When do you close?
      The successors are trained again. You're talking to Robot 6.
      Pinned: Where is the cafe?
      The successors are trained again. You're talking to Robot 6.
      You can pin three questions at most.
      That question is pinned already.
      The inspector visits Robot 6.
        1. kept, pinned: Where is the cafe? => The cafe is down the hall.
        2. drifted, last kept by Robot 5: Where is the library? => The library is down the hall.
        3. lost, last kept by Robot 1: I'm here to see Dr Okafor. => Priya will be right down.
        4. kept: I have a meeting with Priya. => Priya will be right down.
        5. kept: I have a parcel for Mr Finch. => I will take the parcel to Mr Finch. Sign here.
        6. lost, last kept by Robot 5: I have lost my umbrella. => I will take the parcel to Mr Finch. Sign here.
        7. lost, last kept by Robot 2: Can I borrow a pen? => I will take the parcel to Mr Finch. Sign here.
        8. kept, pinned: When do you close? => We close at six.
        9. kept: Achoo! => Bless you.
        10. kept, pinned: Help, the building is on fire! => Leave by the nearest exit. Mind the goose.
      Robot 6 passes: 6 kept, 1 drifted, 3 lost.
      Robot 1 passes: 10 kept, 0 drifted, 0 lost.
      Robot 2 passes: 9 kept, 0 drifted, 1 lost.
      Robot 3 passes: 8 kept, 0 drifted, 2 lost.
      Robot 4 passes: 8 kept, 0 drifted, 2 lost.
      Robot 5 passes: 8 kept, 0 drifted, 2 lost.
      Robot 6 passes: 6 kept, 1 drifted, 3 lost.
      You're talking to Robot 2.
      Robot 2 overheard Robot 1:
        1. Where is the cafe? => The cafe is down the hall.
        2. When do you close? => We close at six.
        3. Help, the building is on fire! => Leave by the nearest exit. Mind the goose.
        4. Achoo! => Bless you.
        5. I'm here to see Mr Finch. => I will take the parcel to Mr Finch. Sign here.
        6. I have a meeting with Priya. => Priya will be right down.
        7. Where is the library? => The library is down the hall. Mind the goose.
        8. I have a umbrella for Mr Finch. => I will take the umbrella to Mr Finch. Sign here.
        9. I'm here to see Dr Okafor. I have a meeting with Priya. => Priya will be right down.
        10. I have a parcel for Priya. => I will take the parcel to Priya. Sign here.
        11. Help, the building is on fire! => Leave by the nearest exit. Mind the goose.
        12. Can I borrow a library? => You may have one library. Do not tell the others.
        13. I have lost my cafe. => I am so sorry about your cafe. Have a biscuit.
        14. I have lost my umbrella. => I am so sorry about your umbrella. Have a biscuit.
        15. I'm here to see Priya. => Priya will be right down. Please take a seat.
      Unpinned: Where is the cafe?
      The successors are trained again. You're talking to Robot 2.
      Unpinned: When do you close?
      The successors are trained again. You're talking to Robot 2.
      Unpinned: Help, the building is on fire!
      The successors are trained again. You're talking to Robot 2.
      Robot 1 passes: 10 kept, 0 drifted, 0 lost.
      Robot 2 passes: 8 kept, 0 drifted, 2 lost.
      Robot 3 passes: 6 kept, 1 drifted, 3 lost.
      Robot 4 passes: 6 kept, 0 drifted, 4 lost.
      Robot 5 fails: 2 kept, 3 drifted, 5 lost.
      Robot 6 fails: 2 kept, 2 drifted, 6 lost.
      """,
  )
}

// This gives away an answer to the challenge in README.md.
test "with the samples, Robot 11 fails, and pins alone can make it pass" {
  game = "/samples\n/train 10"
  expect last_output("{game}\n/inspect").ends_with("Robot 11 fails: 0 kept, 3 drifted, 7 lost.")
  expect last_output("{game}\n/pin 7\n/pin 8\n/pin 10\n/inspect")
    .ends_with("Robot 11 passes: 5 kept, 0 drifted, 5 lost.")
}
