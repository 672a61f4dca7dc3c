import ./commands
import ./helpers { Exchanges, last_output, lessons_from, lessons_in, trained }

pub fn said(generation: Generation, question: Str) -> Text {
  robot.show(generation.robot.answer(words.parse(question)))
}

// ## What a successor hears

test "a successor overhears three conversations for every two lessons, rounded up" {
  expect last_output("/samples\n/train 1").starts_with("Robot 2 overhears 15 conversations,")
  expect last_output("Hi => Ho.\n/train 1").starts_with("Robot 2 overhears 2 conversations,")
}

type DemoLimit = Int where 1 <= it <= 8

test "a successor's lessons are a transcript of what its teacher says" (
  exchanges: Exchanges,
  limit: DemoLimit,
  seed: Int,
) {
  taught = lessons_from(exchanges)
  line = trained(Plan { taught, demonstrations: limit, seed }, 4)
  for at in 1..5 {
    transcript = line.generations[at].heard.filter_map(demonstration => {
      question = words.show(demonstration.visit.question)
      lessons.parse(question, said(line.generations[at - 1], question))
    })

    expect transcript.size == if taught.is_empty() { 0 } else { limit }
    expect transcript.map(lesson => lesson.text())
      == line.generations[at].robot.lessons.map(lesson => lesson.text())
  }
}

// ## A successor is its printed lessons

test "a successor answers like a new Robot 1 that's taught its /lessons line for line" {
  game = """
    When do you close? => We close at 5 p.m.
    Where is the cafe? => The cafe is upstairs. Mind the step.
    Where is the gym? => The gym is upstairs. Mind the step.
    /train 1
    """
  listed = last_output("{game}\n/lessons")
  twin = listed.lines()[1..].map(line => "{line.cut_text(". ").1 else panic("no number")}")
  expect last_output("{game}\nWhen do you open?") == "Robot 2: We close at 5 p.m. Mind the step."
  expect last_output("{twin.join("\n")}\nWhen do you open?")
    == "Robot 1: We close at 5 p.m. Mind the step."
}

// A new robot that's taught this one's lessons as they're printed.
fn twin_of(original: Robot) -> Robot {
  Robot(original.lessons.map(lesson => {
    :teach(read_back) = commands.parse("/teach {lesson.text()}") else panic("not a lesson")
    read_back
  }))
}

test "a lesson that starts with a slash or a byte-order mark reads back" {
  first = Robot([lessons.parse(each("/now", "\u{feff} now"), "Yes.") else panic("not a lesson")])
  expect twin_of(first) == first
}

test "a successor is the same as a new robot that's taught its printed lessons" (
  exchanges: Exchanges,
  seed: Int,
) {
  for generation in trained(Plan { taught: lessons_from(exchanges), seed }, 4).generations {
    expect twin_of(generation.robot) == generation.robot
  }
}

// Thousands of sentences are too slow to learn here, so test/large.sh has those.
type Phrase = Text where it.size <= 1000

test "a successor is its printed lessons, whatever characters they have" (a: Phrase, b: Phrase) {
  taught = [
    ("Any {a}?", "{a} {b}"),
    ("Any {b}?", "No {b}. {a}"),
    ("{b} now", "Yes. {a}"),
  ].filter_map(((question, reply)) => lessons.parse(question, reply))
  if taught.is_empty() { return }
  for generation in trained(Plan { taught }, 4).generations {
    expect twin_of(generation.robot) == generation.robot
  }
}

test "a successor is its printed lessons, as initials and signs move between blanks" (seed: Int) {
  taught = lessons_in("""
    Is the lift open? => Use the -lift today. Go to gate B
    Is the 5 open? => Dial 5# now. Go to gate B.
    Is the C# open? => No C#. J. Smith has it.
    Is the -1 open? => Try -1. Go to gate B
    Is Mr X in? => Ask for Mr X
    Is A. Smith in? => A. Smith is out.
    """)
  for generation in trained(Plan { taught, seed }, 4).generations {
    expect twin_of(generation.robot) == generation.robot
  }
}

test "a successor hears no hidden break, however a reply ends and the next begins" {
  answer = each("We close at 5 p.m.", "We close at six", "Close to Main St", "Ask the Dr.", "At 5,")
  courtesy = each("Mind the step.", "mind the step", "- Mind the step!", "Back at 9 a.m.")
  taught = lessons_in("""
    When do you close? => {answer}
    Where is the cafe? => The cafe is upstairs. {courtesy}
    Where is the gym? => The gym is upstairs. {courtesy}
    Is the Dr in? => Dr. Lee is out.
    """)
  for generation in trained(Plan { taught, demonstrations: 12 }, 4).generations {
    expect twin_of(generation.robot) == generation.robot
  }
}

// ## Subjects, over the generations

test "a subject that overlaps another doesn't snowball from one robot to the next" {
  taught = lessons_in("""
    When do you close? => We close at six.
    Can I book the big meeting room? => The big meeting room is booked, so try the room 12.
    """)
  line = trained(Plan { taught }, 200)

  // A visitor who asks both questions uses 11 words.
  sentences = line.generations
    .flat_map(generation => generation.robot.lessons)
    .flat_map(lesson => lesson.reply)
  expect (sentences.map(sentence => sentence.size).max() else 0) <= 11 + 20
}

test "a successor swaps a subject whenever it answers from a lesson with that blank" (seed: Int) {
  taught = lessons_in("""
    Is the cafe open? => Yes, the cafe is open.
    Has my parcel arrived? => Your parcel has not arrived.
    """)
  for generation in trained(Plan { taught, demonstrations: 12, seed }, 4).generations[1..] {
    remarks = generation.robot.answer(words.parse("Is the gym open?"))
    source = remarks[0].source.lesson

    // A robot that has only heard this reply about the cafe may no longer take that for a blank.
    is_blank = generation.robot.rules.any(rule => {
      rule.pattern.starts_with("Yes, the ___")
        and rule.examples.any(example => example.lesson == source)
    })

    if is_blank and generation.robot.lessons[source] == taught[0] {
      expect robot.show(remarks) == "Yes, the gym is open."
    }
  }
}
