// These read the losses as /train and /history tell them.
import server/scenarios
import ./helpers { lessons_in, trained }
import ./history
import ./lessons { Place }
import ./lineage { Correction }
import ./main { expect_game }
import ./tracing { Link }

// ## Examples

test "a sentence is reported once, when it's lost" {
  taught = lessons_in("Any tea? => No tea.\nAchoo => Bless you.")
  expect history.tell(trained(Plan { taught, demonstrations: 1 }, 2), 1) == [
    "Robot 2 overhears 1 conversation, and replaces Robot 1.",
    "  lost: \"No ___.\"",
    "Robot 3 overhears 1 conversation, and replaces Robot 2.",
  ]
}

test "a reply that the player overruled is not reported as lost" with scenarios {
  expect_game(
    """
      Hi => Hello.
      Hi => Go away.
      /train 2
      /history
      """,
    """
      Robot 1 learns lesson 1.
      Robot 1 learns lesson 2.
      It conflicts with lesson 1. The later one wins.
      Robot 2 overhears 3 conversations, and replaces Robot 1.
      Robot 3 overhears 3 conversations, and replaces Robot 2.
      You're talking to Robot 3.
      Robot 2 overhears 3 conversations, and replaces Robot 1.
      Robot 3 overhears 3 conversations, and replaces Robot 2.
      """,
  )
}

test "a sentence that's still said isn't reported as lost" with scenarios {
  expect_game(
    """
      Hello => Please take a seat.
      Can I take a seat? => Please take a seat.
      /train 1
      /history
      """,
    """
      Robot 1 learns lesson 1.
      Robot 1 learns lesson 2.
      Robot 2 overhears 3 conversations, and replaces Robot 1.
      You're talking to Robot 2.
      Robot 2 overhears 3 conversations, and replaces Robot 1.
      """,
  )
}

test "a sentence that two lessons share is lost once, as the first shows it" with scenarios {
  expect_game(
    """
      Hello => Please take a seat.
      Can I take a seat? => Please take a seat.
      Achoo! => Bless you.
      Thanks => Not at all.
      /demos 1
      /train 1
      /lessons
      /reroll
      /lessons
      /history
      """,
    """
      Robot 1 learns lesson 1.
      Robot 1 learns lesson 2.
      Robot 1 learns lesson 3.
      Robot 1 learns lesson 4.
      Each successor overhears 1 conversation.
      Robot 2 overhears 1 conversation, and replaces Robot 1.
        lost: "Bless you."
        lost: "Not at all."
      You're talking to Robot 2.
      Robot 2 overheard Robot 1:
        1. Can I take a seat? Thanks => Please take a seat.
      Different visitors come to the desk.
      The successors are trained again. You're talking to Robot 2.
      Robot 2 overheard Robot 1:
        1. Achoo! => Bless you.
      Robot 2 overhears 1 conversation, and replaces Robot 1.
        lost: "Please take a seat."
        lost: "Not at all."
      """,
  )
}

// Robot 3 happens to have the correction's sentence, which is shown like the one that it loses.
test "a correction changes nothing that was lost before its robot" {
  taught = lessons_in("""
    Any number? => Thank you.
    Can I take a cake? => Please take a cake.
    Any seat? => Please take a seat.
    """)
  plan = Plan { taught, demonstrations: 1, seed: 2 }
  lesson = lessons_in("Is my number up? => Please take a number.")[0]
  corrected = Plan { ..plan, correction: Correction { generation: 3, lesson } }
  expect history.tell(trained(corrected, 3), 1)[..4] == history.tell(trained(plan, 2), 1)
}

// ## Overruled lessons, against a model

type Greeting = hi | bye | thanks
type Answer = welcome | shoo | sit | wait
data PlainLesson { question: Greeting, reply: (Answer, Answer) }
type PlainLessons = List<PlainLesson> where it.size <= 6
type ScarceDemos = Int where 1 <= it <= 3

fn PlainLesson.sentences(self) -> List<Text> { ["{@reply.0.name}.", "{@reply.1.name}."] }

fn PlainLesson.lesson(self) -> Lesson {
  lessons_in("{@question.name} => {@sentences().join(" ")}")[0]
}

test "what's lost is what the player left standing, or corrected, and Robot 2 didn't hear" (
  given: PlainLessons,
  correction: PlainLesson?,
  demonstrations: ScarceDemos,
  seed: Int,
) {
  var plan = Plan { taught: given.map(plain => plain.lesson()), demonstrations, seed }
  var standing = given.filter(plain => {
    given.last_where(other => other.question == plain.question) == plain
  })

  if correction is some(plain) {
    plan.correction = Correction { generation: 0, lesson: plain.lesson() }
    standing.push(plain)
  }

  line = trained(plan, 1)
  heard = line.generations[1].robot.lessons.flat_map(
    lesson => lesson.reply.map(sentence => words.show(sentence))
  )
  lost = Set.of(standing.flat_map(plain => plain.sentences())).difference(Set.of(heard))
  expect history.tell(line, 1).filter(item => item.starts_with("  lost")).sorted()
    == lost.map(sentence => "  lost: \"{sentence}\"").sorted()
}

// ## Sentences with different blanks, against a model

// The same sentences get different blanks with different questions, and can turn into each other.
table Request | text: Str {
  hello       | "Hello"
  seat        | "Can I take a seat?"
  number      | "Can I grab a number?"
  any_seat    | "Any seat?"
  any_cake    | "Any cake?"
  number_up   | "Is my number up?"
}

table Response | text: Str {
  seat         | "Please take a seat."
  number       | "Please take a number."
  grab         | "Please grab a number."
  cake         | "Please take a cake."
  thanks       | "Thank you."
}

data SeatLesson { asked: Request, said: Response, courtesy: Response? }
type SeatLessons = List<SeatLesson> where 1 <= it.size <= 5

fn SeatLesson.lesson(self) -> Lesson {
  lessons_in("{@asked.text} => {@said.text} {@courtesy?.text else ""}")[0]
}

// One of the player's sentences, and how its own lesson shows it.
data Original { text: Text, pattern: Text }

fn sentences_in(lesson: Lesson) -> List<Original> {
  copied = words.keys(lesson.question).filter(key => key != "a")
  lesson.reply.map(sentence => {
    text = words.show(sentence)
    var pattern = copy text
    for key in copied { pattern = pattern.replace(" {key}", " ___") }
    Original { text, pattern }
  })
}

// Each sentence of a robot's lessons, and the player's sentence that /why would trace it to.
fn traced(line: Lineage, generation: Size) -> List<(Text, Original)> {
  var found = List<(Text, Original)>()
  for number, lesson in line.generations[generation].robot.lessons {
    for at, sentence in lesson.reply {
      links =
        tracing.ancestry(line, Link { generation, place: Place { lesson: number, sentence: at } })
      place = links[links.size - 1].place
      origin = sentences_in(line.plan.taught[place.lesson])[place.sentence]
      found.push((words.show(sentence), origin))
    }
  }

  found
}

test "a sentence is reported once, when neither it nor anything like it is left" (
  exchanges: SeatLessons,
  demonstrations: ScarceDemos,
  seed: Int,
) {
  taught = exchanges.map(exchange => exchange.lesson())
  line = trained(Plan { taught, demonstrations, seed }, 4)
  all = taught.flat_map(sentences_in)
  shown = Map.of(all.reversed(), sentence => (sentence.text, sentence.pattern))
  standing = taught.filter(lesson => {
    taught.last_where(other => other.question == lesson.question) == lesson
  })

  var left =
    Set.of(standing.flat_map(sentences_in).filter_map(sentence => shown.get(sentence.text)))
  for generation in 1..5 {
    known = traced(line, generation)
    lost = left.filter(pattern => {
      not known.any(((text, origin)) => {
        shown.get(text) == pattern or shown.get(origin.text) == pattern or origin.pattern == pattern
      })
    })

    news = history.tell(trained(line.plan, generation), generation)
    expect news.filter(item => item.starts_with("  lost")).sorted()
      == lost.map(pattern => "  lost: \"{pattern}\"").sorted()
    left = left.difference(lost)

    // The harm, whatever the rule: the player reads that a sentence is lost, and then hears it.
    for (text, _) in known { expect not news.has("  lost: \"{text}\"") }
  }
}
