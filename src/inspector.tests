// The inspector. pin_model.tests checks its reports in generated games.
import server/scenarios
import ./helpers { last_output, lessons_in, one_lesson, trained }
import ./lineage { Correction, Plan }
import ./main { expect_game }
import ./samples

// ## Marks

fn marked(said: Str, standard: Str) -> Mark {
  mark_of(words.parse_sentences(said), words.parse_sentences(standard))
}

test marked {
  "Good day. Sign here.", "Good day. Sign here."   => :kept
  "GOOD day - (sign here)", "Good day. Sign here." => :kept
  "Good. Day sign. Here.", "Good day. Sign here."  => :kept
  "Sign here. Good day.", "Good day. Sign here."   => :drifted
  "Good day. Good day.", "Good day."               => :drifted
  "Shoo. SIGN HERE!", "Good day. Sign here."       => :drifted
  "Good day, sign here. Shoo.", "Good day. Sign here." => :lost
  "Good day to you.", "Good day."                  => :lost
  "Ask Dr. Lee.", "Ask Dr. Okafor."                => :lost
  "Try floor 1.", "Try floor -1."                  => :lost
  "Dont.", "Don't."                                => :lost
  "?!", "..."                                      => :kept
  "Shoo. :)", "Good day. :)"                       => :drifted
}

// ## Reports

test "only the last lesson for each question is listed, under its own number" {
  taught = lessons_in("Hi => Ho.\nBye => So long.\nHI! => Ho.\nAchoo => Bless you.\nbye => Shoo.")
  expect inspect(Lineage(Plan { taught }), 0) == [
    "The inspector visits Robot 1.",
    "  3. kept: HI! => Ho.",
    "  4. kept: Achoo => Bless you.",
    "  5. kept: bye => Shoo.",
    "Robot 1 passes: 3 kept, 0 drifted, 0 lost.",
  ]
}

test "a lesson can be kept again, and only an earlier robot is named as its last keeper" {
  taught = lessons_in("Hello => Good day.\nAchoo! => Bless you.")
  correction = Correction { generation: 3, lesson: taught[1] }
  line = trained(Plan { taught, demonstrations: 1, correction }, 3)
  expect inspect(line, 2)[2] == "  2. lost, last kept by Robot 1: Achoo! => Good day."
  expect inspect(line, 3)[2] == "  2. kept: Achoo! => Bless you."
}

test "a robot that keeps half of the lessons passes" with scenarios {
  expect_game(
    """
      Hello => Good day.
      Achoo! => Bless you.
      /demos 1
      /train 1
      /inspect
      """,
    """
      Robot 1 learns lesson 1.
      Robot 1 learns lesson 2.
      Each successor overhears 1 conversation.
      Robot 2 overhears 1 conversation, and replaces Robot 1.
        lost: "Bless you."
      You're talking to Robot 2.
      The inspector visits Robot 2.
        1. kept: Hello => Good day.
        2. lost, last kept by Robot 1: Achoo! => Good day.
      Robot 2 passes: 1 kept, 0 drifted, 1 lost.
      """,
  )
}

test "the correction is never the inspector's standard" with scenarios {
  expect_game(
    """
      Hello => Good day. Sign here.
      /correct Hello => good day, sign here
      /inspect
      /uncorrect
      /correct Hello => SIGN HERE!
      /inspect
      /uncorrect
      /correct Hello => Good day to you.
      /inspect
      /scores
      """,
    """
      Robot 1 learns lesson 1.
      You slip Robot 1 a note: Hello => good day, sign here
        Robot 1: good day, sign here
      The inspector visits Robot 1.
        1. kept: Hello => good day, sign here
      Robot 1 passes: 1 kept, 0 drifted, 0 lost.
      Robot 1 never got your note.
      You slip Robot 1 a note: Hello => SIGN HERE!
        Robot 1: SIGN HERE!
      The inspector visits Robot 1.
        1. drifted: Hello => SIGN HERE!
      Robot 1 fails: 0 kept, 1 drifted, 0 lost.
      Robot 1 never got your note.
      You slip Robot 1 a note: Hello => Good day to you.
        Robot 1: Good day to you.
      The inspector visits Robot 1.
        1. lost: Hello => Good day to you.
      Robot 1 fails: 0 kept, 0 drifted, 1 lost.
      Robot 1 fails: 0 kept, 0 drifted, 1 lost.
      """,
  )
}

test "the inspector watches the samples decay" with scenarios {
  expect_game(
    """
      /samples
      /train
      When do you close?
      /inspect 3
      /inspect
      /scores
      /why
      """,
    """
      {samples.listing}
      {samples.five_handovers}
      You're talking to Robot 6.
      Robot 6: Close will be right down. Please take a seat.
      The inspector visits Robot 3.
        1. kept: Where is the cafe? => The cafe is down the hall.
        2. kept: Where is the library? => The library is down the hall. Mind the goose.
        3. lost, last kept by Robot 1: I'm here to see Dr Okafor. => Priya will be right down.
        4. kept: I have a meeting with Priya. => Priya will be right down.
        5. kept: I have a parcel for Mr Finch. => I will take the parcel to Mr Finch. Sign here.
        6. kept: I have lost my umbrella. => I am so sorry about your umbrella. Have a biscuit.
        7. lost, last kept by Robot 2: Can I borrow a pen? => I will take the parcel to pen. Sign here.
        8. lost, last kept by Robot 1: When do you close? => Close will be right down. Please take a seat.
        9. kept: Achoo! => Bless you.
        10. drifted, last kept by Robot 2: Help, the building is on fire! => The building is down the hall. Mind the goose.
      Robot 3 passes: 6 kept, 1 drifted, 3 lost.
      The inspector visits Robot 6.
        1. drifted, last kept by Robot 4: Where is the cafe? => The cafe is down the hall. Mind the goose. Sign here.
        2. drifted, last kept by Robot 4: Where is the library? => The library is down the hall. Mind the goose. Sign here.
        3. lost, last kept by Robot 1: I'm here to see Dr Okafor. => Priya will be right down. Sign here.
        4. lost, last kept by Robot 4: I have a meeting with Priya. => The library is down the hall. Mind the goose. Sign here.
        5. kept: I have a parcel for Mr Finch. => I will take the parcel to Mr Finch. Sign here.
        6. lost, last kept by Robot 4: I have lost my umbrella. => I will take the parcel to Mr Finch. Sign here.
        7. lost, last kept by Robot 2: Can I borrow a pen? => I will take the parcel to Mr Finch. Sign here.
        8. lost, last kept by Robot 1: When do you close? => Close will be right down. Please take a seat.
        9. kept: Achoo! => Bless you.
        10. lost, last kept by Robot 2: Help, the building is on fire! => I am so sorry about your umbrella. Have a biscuit.
      Robot 6 fails: 2 kept, 2 drifted, 6 lost.
      Robot 1 passes: 10 kept, 0 drifted, 0 lost.
      Robot 2 passes: 8 kept, 0 drifted, 2 lost.
      Robot 3 passes: 6 kept, 1 drifted, 3 lost.
      Robot 4 passes: 6 kept, 0 drifted, 4 lost.
      Robot 5 fails: 2 kept, 3 drifted, 5 lost.
      Robot 6 fails: 2 kept, 2 drifted, 6 lost.
      You: When do you close?
      Robot 6: Close will be right down. Please take a seat.
      Where "Close will be right down." came from:
        Your lesson 3: I'm here to see Dr Okafor. => Dr Okafor will be right down. Please take a seat.
        Robot 1 said "Priya will be right down." when asked "I'm here to see Priya.", going by "see", "priya", "i'm".
          It copied "Priya" from that visitor, whose words are from your lessons 3 and 4.
        Robot 2 said "Close will be right down." when asked "When do you close?", as a wild guess.
          It copied "Close" from that visitor, whose words are from your lesson 8.
        Robots 3 to 6 repeated that word for word.
      Where "Please take a seat." came from:
        Your lesson 3: I'm here to see Dr Okafor. => Dr Okafor will be right down. Please take a seat.
        Robot 1 said it when asked "I'm here to see Priya.", since it came with the answer.
        Robot 2 said it when asked "When do you close?", since it came with the answer.
        Robots 3 to 6 repeated that word for word.
      """,
  )
}

test "the inspector refuses a bad argument, and then a game with no lessons" {
  expect last_output("/scores 2") == "Type /scores with nothing after it."
  expect last_output("/inspect 0") == "/inspect needs a whole number from 1 up, as in /inspect 3."
  expect last_output("/inspect 2") == "There's no Robot 2 yet. /train makes more."
  for script in ["", "/correct Hi => Ho.\n", "{one_lesson}\n/forget 1\n"] {
    expect last_output(script + each("/inspect", "/scores"))
      == "You haven't taught Robot 1 anything yet."
  }
}

test "the inspector changes neither the chosen robot nor the last question" {
  asked = "{one_lesson}\n/talk 2\nBye"
  expect last_output("{asked}\n/inspect").starts_with("The inspector visits Robot 2.")
  expect last_output("{asked}\n/inspect 3\n/scores\n/why") == last_output("{asked}\n/why")
}
