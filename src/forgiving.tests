// How a question with slips is answered. slips.tests has which words are slips.
import server/scenarios
import ./commands
import ./forms { Form }
import ./helpers { last_output, lessons_in, reply_to, trained }
import ./lineage { Plan, pin_for }
import ./main { expect_game }
import ./robot { Robot }
import ./samples
import ./session { game_with, line_of }
import ./words

// ## Choosing the reply

test "a slip of the finger is forgiven" with scenarios {
  expect_game(
    """
      Where is the cafe? => The cafe is down the hall.
      Hello => Good day.
      Thanks! => Not at all.
      Achoo! => Bless you.
      Helo
      thnaks
      ACHOOO!
      (Hellp)
      Hello
      """,
    """
      Robot 1 learns lesson 1.
      Robot 1 learns lesson 2.
      Robot 1 learns lesson 3.
      Robot 1 learns lesson 4.
      Robot 1: Good day.
      Robot 1: Not at all.
      Robot 1: Bless you.
      Robot 1: Good day.
      Robot 1: Good day.
      """,
  )
}

test "a forgiven question chooses its lesson, and still fills its blanks" with scenarios {
  expect_game(
    """
      I have a parcel for Tom. => Leave it here for Tom.
      I have a question for Tom. => Ask Tom yourself.
      What is the wifi password? => Ask the goose.
      What is the dress code? => Hats.
      I have a parcle for Sam.
      I have a qestion for Sam.
      What is the pasword?
      What is the dres?
      """,
    """
      Robot 1 learns lesson 1.
      Robot 1 learns lesson 2.
      Robot 1 learns lesson 3.
      Robot 1 learns lesson 4.
      Robot 1: Leave it here for Sam.
      Robot 1: Ask Sam yourself.
      Robot 1: Ask the goose.
      Robot 1: Hats.
      """,
  )
}

test "a lesson, a correction and a pin keep their questions as they were typed" with scenarios {
  expect_game(
    """
      Achoo! => Bless you.
      Hello => Good day.
      Helo
      /correct Mind your spelling.
      Hello
      Hellp
      /uncorrect
      Helo => Come again?
      Helo
      Hello
      /pin 2
      /pin 3
      /inspect
      """,
    """
      Robot 1 learns lesson 1.
      Robot 1 learns lesson 2.
      Robot 1: Good day.
      You slip Robot 1 a note: Helo => Mind your spelling.
        Robot 1: Mind your spelling.
      Robot 1: Good day.
      Robot 1: Good day.
      Robot 1 never got your note.
      Robot 1 learns lesson 3.
      Robot 1: Come again?
      Robot 1: Good day.
      Pinned: Hello
      Pinned: Helo
      The inspector visits Robot 1.
        1. kept: Achoo! => Bless you.
        2. kept, pinned: Hello => Good day.
        3. kept, pinned: Helo => Come again?
      Robot 1 passes: 3 kept, 0 drifted, 0 lost.
      """,
  )
}

// ## Filling the blanks

test "a new name isn't taken for the one that it resembles" with scenarios {
  expect_game(
    """
      I am here to see Maria. => Maria will be right down.
      I am here to see Mario.
      I am here to see Maria.
      /train 2
      /all I am here to see Mario.
      """,
    """
      Robot 1 learns lesson 1.
      Robot 1: Mario will be right down.
      Robot 1: Maria will be right down.
      Robot 2 overhears 2 conversations, and replaces Robot 1.
      Robot 3 overhears 2 conversations, and replaces Robot 2.
      You're talking to Robot 3.
      Robot 1: Mario will be right down.
      Robot 2: Mario will be right down.
      Robot 3: Mario will be right down.
      """,
  )
}

test "a slip chooses the reply, and fills a blank as it was typed" with scenarios {
  expect_game(
    """
      /samples
      I'm here to see Marcel.
      I have a parcel for Mr Fitch.
      Where is the libary?
      Can I borow a pencil?
      Acho!
      """,
    """
      {samples.listing}
      Robot 1: Marcel will be right down. Please take a seat.
      Robot 1: I will take the parcel to Mr Fitch. Sign here.
      Robot 1: The libary is down the hall. Mind the goose.
      Robot 1: You may have one pencil. Do not tell the others.
      Robot 1: Bless you.
      """,
  )
}

test "a slip fills a blank as it was typed, like any other new subject" {
  expect last_output("/samples\nWhere is the libary?")
    == "Robot 1: The libary is down the hall. Mind the goose."
  expect last_output("/samples\nI have a meeting with Dr Okafro.")
    == "Robot 1: Dr Okafro will be right down."
  expect last_output("Is Maria in? => Maria is out.\nIs Marie in?") == "Robot 1: Marie is out."
  expect last_output("Is Maria in? => Maria is out.\nIs Martin in?") == "Robot 1: Martin is out."
}

test "a visitor's name isn't taken for a word of another lesson" {
  game = "/samples\nIs Marcel in? => Marcel is out.\n/reroll\n/train 2\nIs Marcel in?"
  expect last_output(game).starts_with("Robot 3: Marcel is out.")
  expect not last_output("{game}\n/why").contains("Parcel")
}

// Each is a slip for a word of the lessons below: a subject, another word, or a little word.
table Lookalike | text: Str {
  subject       | "Mario"
  thing         | "libary"
  state         | "clsoed"
  other         | "Toady"
  elsewhere     | "Marcel"
  little        | "hall"
  no_slip       | "gym"
}

type Lookalikes = List<Lookalike> where 1 <= it.size <= 2

const long_subjects: List<Text> = ["Maria", "old library", "closed"]
const other_lesson = "Shall parcel => No."

test "a swapped subject is said as it was asked, whatever word it resembles" (
  form: Form,
  new_subject: Lookalikes,
) {
  bot = Robot(
    lessons_in("{other_lesson}\n{form.question(long_subjects)} => {form.reply(long_subjects)}")
  )
  for slot in [form.lead] + form.mentions.map(((_, each_slot)) => each_slot) {
    var swapped = copy long_subjects
    swapped[Int(slot)] = new_subject.map(part => part.text).join(" ")
    remarks = bot.answer(words.parse(form.question(swapped)))
    if remarks[0].source.lesson == 1 { expect robot.show(remarks) == form.reply(swapped) }
  }
}

type Slips = (Bool, Bool, Bool, Bool)

// The habit shows whether the robot took the question for a lesson's.
test "slips change only the spelling of the words in blanks" (form: Form, slips: Slips) {
  taught = """
    {form.question(long_subjects)} => {form.reply(long_subjects)}
    Is it wet => No. Sign here.
    Is it dry => Yes. Sign here.
    """
  respell = [
    (slips.0, "Maria", "MaRia", "Mraia"),
    (slips.1, "library", "libRary", "libary"),
    (slips.2, "closed", "cloSed", "clsoed"),
    (slips.3, "today", "toDay", "tdoay"),
  ].filter(each_slip => each_slip.0)
  is_first_a_blank = form.reply(long_subjects).contains("Maria")
  for (question, is_guess) in [
    (form.question(long_subjects), false),
    (form.question(["Sam", "old library", "closed"]), not is_first_a_blank),
    (form.question(long_subjects).replace("Is ", "Tell me, is "), true),
  ] {
    // A guess may leave a blank its old words. An inner capital shows which it takes from the
    // asker.
    var typed = copy question, marked = copy question
    for (_, right, marker, wrong) in respell {
      typed = typed.replace(right, wrong)
      marked = marked.replace(right, marker)
    }

    var wanted = reply_to(taught, marked)
    for (_, right, marker, wrong) in respell {
      wanted = wanted.replace(marker, wrong)
      if not is_guess { wanted = wanted.replace(right, wrong) }
    }

    expect reply_to(taught, typed) == wanted
  }
}

// ## Successors, visitors and the inspector

test "a successor that has lost a word no longer forgives a slip for it" with scenarios {
  expect_game(
    """
      /samples
      /train 9
      /all Acho!
      """,
    """
      {samples.listing}
      {samples.five_handovers}
      Robot 7 overhears 15 conversations, and replaces Robot 6.
      Robot 8 overhears 15 conversations, and replaces Robot 7.
        lost: "Bless you."
        new habit: on hearing "when", say "Please take a seat."
      Robot 9 overhears 15 conversations, and replaces Robot 8.
        new habit: on hearing "lost", say "Have a biscuit."
      Robot 10 overhears 15 conversations, and replaces Robot 9.
      You're talking to Robot 10.
      Robot 1: Bless you.
      Robot 2: Bless you.
      Robot 3: Bless you.
      Robot 4: Bless you.
      Robot 5: Bless you.
      Robot 6: Bless you.
      Robot 7: Bless you.
      Robot 8: Priya will be right down. Sign here.
      Robot 9: Priya will be right down. Sign here.
      Robot 10: Priya will be right down. Sign here.
      """,
  )
}

test "a robot that forgives a slip answers as it does to the right spelling" with scenarios {
  expect_game(
    """
      Hello => Good day.
      Thanks => Not at all.
      Thank you => A pleasure.
      /demos 2
      /train 3
      /reroll
      /lessons
      /inspect 3
      /all Helo
      """,
    """
      Robot 1 learns lesson 1.
      Robot 1 learns lesson 2.
      Robot 1 learns lesson 3.
      Each successor overhears 2 conversations.
      Robot 2 overhears 2 conversations, and replaces Robot 1.
        lost: "Good day."
      Robot 3 overhears 2 conversations, and replaces Robot 2.
      Robot 4 overhears 2 conversations, and replaces Robot 3.
        lost: "Not at all."
      You're talking to Robot 4.
      Different visitors come to the desk.
      The successors are trained again. You're talking to Robot 4.
      Robot 4 overheard Robot 3:
        1. Hello => A pleasure.
        2. Thank you => Not at all.
      The inspector visits Robot 3.
        1. lost, last kept by Robot 1: Hello => A pleasure.
        2. kept: Thanks => Not at all.
        3. lost, last kept by Robot 2: Thank you => Not at all.
      Robot 3 fails: 1 kept, 0 drifted, 2 lost.
      Robot 1: Good day.
      Robot 2: A pleasure.
      Robot 3: A pleasure.
      Robot 4: A pleasure.
      """,
  )
}

const fallback = "Excuse me => One moment.\nPardon me => One moment."

test "a word that only one robot has heard is forgiven by that robot alone" {
  corrected = "{fallback}\n/train 2\n/correct Hello => Good day."
  expect last_output("{corrected}\n/all Helo")
    == "Robot 1: One moment.\nRobot 2: One moment.\nRobot 3: Good day."
}

// Robot 2 only hears the pinned questions and one other, which isn't "Helo".
test "the inspector's question is forgiven too, and is listed as it was taught" {
  taught = "Helo => Come again?\nHello => Good day.\n{fallback}"
  game = "{taught}\n/demos 4\n/pin 2\n/pin 3\n/pin 4\n/train 1"
  expect not last_output("{game}\n/lessons").contains("Helo")
  expect last_output("{game}\n/inspect").lines()[1]
    == "  1. lost, last kept by Robot 1: Helo => Good day."
}

test "a visitor's slip is forgiven, and is overheard as it was asked" {
  taught = lessons_in("""
    Hello => Good day.
    Helo => Come again?
    Excuse me => One moment.
    Pardon me => One moment.
    """)
  var forgiven = 0
  for seed in 1..=10 {
    line = trained(Plan { taught, demonstrations: 4, seed, pins: [pin_for(taught[0])] }, 4)
    for at in 1..5 {
      teacher = line.generations[at - 1].robot
      if teacher.lessons.any(lesson => lesson.text().contains("Helo")) { continue }
      for lesson in line.generations[at].robot.lessons {
        if lesson.question != taught[1].question { continue }
        expect lesson.text() == "Helo => Good day."
        forgiven += 1
      }
    }
  }

  expect forgiven > 0
}

// ## What /why says

test "each of several slips is forgiven, and /why shows the question as it was asked"
    with scenarios {
  expect_game(
    """
      Visitor parking? => Round the back.
      Staff parking? => Underground.
      Visitor badge? => Sign here.
      Staff badge? => Ask upstairs.
      Vistor parkign?
      /why
      Staf parking?
      Vistor bagde?
      """,
    """
      Robot 1 learns lesson 1.
      Robot 1 learns lesson 2.
      Robot 1 learns lesson 3.
      Robot 1 learns lesson 4.
      Robot 1: Round the back.
      You: Vistor parkign?
      Robot 1: Round the back.
      Where "Round the back." came from:
        Your lesson 1: Visitor parking? => Round the back.
        Robot 1 repeated that word for word.
      Robot 1: Underground.
      Robot 1: Sign here.
      """,
  )
}

test "a question with a slip is recognized, and one with a new name gets the policy too"
    with scenarios {
  expect_game(
    """
      Is Maria in? => Maria is out. Sorry!
      Tea? => It is brewing. Sign here.
      Cake? => We have none. Sign here.
      Taxi? => One is coming. Sign here.
      Is Mario in?
      /why
      Is Sam in?
      /why
      /mind
      """,
    """
      Robot 1 learns lesson 1.
      Robot 1 learns lesson 2.
      Robot 1 learns lesson 3.
      Robot 1 learns lesson 4.
      Robot 1: Mario is out. Sorry!
      You: Is Mario in?
      Robot 1: Mario is out. Sorry!
      Where "Mario is out." came from:
        Your lesson 1: Is Maria in? => Maria is out. Sorry!
        Robot 1 said "Mario is out." to you, taking the question for one that it knew.
          It copied "Mario" from your question.
      Where "Sorry!" came from:
        Your lesson 1: Is Maria in? => Maria is out. Sorry!
        Robot 1 repeated that word for word.
      Robot 1: Sam is out. Sorry! Sign here.
      You: Is Sam in?
      Robot 1: Sam is out. Sorry! Sign here.
      Where "Sam is out." came from:
        Your lesson 1: Is Maria in? => Maria is out. Sorry!
        Robot 1 said "Sam is out." to you, going by "is", "in".
          It copied "Sam" from your question.
      Where "Sorry!" came from:
        Your lesson 1: Is Maria in? => Maria is out. Sorry!
        Robot 1 said it to you, since it came with the answer.
      Where "Sign here." came from:
        Your lesson 2: Tea? => It is brewing. Sign here.
        Robot 1 said it to you, as a matter of policy.
      Robot 1 has worked out:
        [maria is in] => ___ is out.
        [tea] => It is brewing.
        [cake] => We have none.
        [taxi] => One is coming.
        policy: tell everyone "Sign here."
      """,
  )
}

test "/why says that a slip in a blank was copied, though the rest is a lesson's" {
  expect last_output("Is Maria in? => Maria is out. Sorry!\nIs Mario in?\n/why") == """
    You: Is Mario in?
    Robot 1: Mario is out. Sorry!
    Where "Mario is out." came from:
      Your lesson 1: Is Maria in? => Maria is out. Sorry!
      Robot 1 said "Mario is out." to you, taking the question for one that it knew.
        It copied "Mario" from your question.
    Where "Sorry!" came from:
      Your lesson 1: Is Maria in? => Maria is out. Sorry!
      Robot 1 repeated that word for word.
    """
}

fn origins_in(story: [Text]) -> List<Text> { story.filter(line => line.starts_with("  Your ")) }

test "/why tells the same stories as for the right spelling, until a slip is copied" (seed: Int) {
  var game = game_with(Plan { taught: samples.all(), seed })
  _ = game.run(:train(3))
  for robot in 1..=4 {
    known = line_of(game).generations[robot - 1].robot.lessons
    for question in ["Wehre is the libary?", "Has Pirya my umbrela?", "When do you clsoe?"] {
      _ = game.run(commands.parse(helpers.spelled_right(known, question)))
      expected = game.run(:explain(robot))
      _ = game.run(commands.parse(question))
      printed = game.run(:explain(robot))
      if printed[1] == expected[1] { expect printed == ["You: {question}"] + expected[1..] }
      expect origins_in(printed) == origins_in(expected)
    }
  }
}
