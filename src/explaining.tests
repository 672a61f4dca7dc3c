import ./helpers {
  EarlyGeneration, Exchanges, Tokens, last_output, lessons_from, lessons_in, spelled_right, spoken,
  trained,
}
import ./lessons { Lesson }
import ./lineage { Correction, Plan }
import ./samples

// ## Examples

test "/why traces each sentence, and says which words were copied" {
  expect last_output("/why") == "Ask a robot something first."
  expect last_output("Any tea? => No tea. Sorry!\n/train 3\nAny soup?\n/why") == """
    You: Any soup?
    Robot 4: No soup. Sorry!
    Where "No soup." came from:
      Your lesson 1: Any tea? => No tea. Sorry!
      Robots 1 to 3 repeated that word for word.
      Robot 4 said "No soup." to you, going by "any".
        It copied "soup" from your question.
    Where "Sorry!" came from:
      Your lesson 1: Any tea? => No tea. Sorry!
      Robots 1 to 3 repeated that word for word.
      Robot 4 said it to you, out of a habit set off by "any".
    """
}

test "/why shows the visitor who changed a sentence" {
  expect last_output("/samples\n/train 7\n/all Where is my mum?\n/why 7").contains("""
      Robot 5 said "The cafe is down the hall." when asked "Where is the cafe?", going by "where", "is", "the".
        It copied "cafe" from that visitor, whose words are from your lesson 1.
    """)
}

// ## Reading /why as a player would, and checking each line against what /lessons prints

// A sentence in a robot's lessons, and the question that it answered there.
data Learned { question: List<Text>, sentence: Text }

// Where a reader has got to: the robot that's next to speak, what it may have had in mind, and the
// last question that was quoted.
data Reader { robot: Int, candidates: List<Learned>, asked: Text = "" }

fn keys_of(text: Str) -> List<Text> { words.keys(words.parse(text)) }

fn between(text: Str, opening: Str, closing: Str) -> Text? {
  (inner, some(_)) = (try text.cut_text(opening).1).cut_text(closing) else return none
  "{inner}"
}

fn number_after(text: Str, opening: Str) -> Int? {
  digits = try (try text.cut_text(opening).1).words().first()
  digits.trim_suffix(":").to_int()
}

// The lessons that /lessons prints for a robot, on the lines that start with `label`.
fn listed(line: Lineage, robot: Int, label: Str = "") -> List<Lesson> {
  reports.lessons_of(line, robot - 1)[1..]
    .filter(printed => printed.starts_with("  {label}"))
    .flat_map(printed => {
      text = printed.strip_prefix("  And your correction:") else printed.cut('.').1
      lessons_in(text else panic("no label"))
    })
}

fn learned_from(known: [Lesson]) -> List<Learned> {
  known.flat_map(lesson => lesson.reply.map(sentence => {
    Learned { question: words.keys(lesson.question), sentence: words.show(sentence) }
  }))
}

fn read_origin(line: Lineage, printed: Str) -> Reader {
  quoted_lesson = lessons_in(printed.cut(':').1 else panic("no lesson"))
  if number_after(printed, "Your lesson ") is some(number) {
    expect listed(line, 1, "{number}. ") == quoted_lesson
    return Reader { robot: 1, candidates: learned_from(quoted_lesson) }
  }

  robot = number_after(printed, "Your correction to Robot ") else panic("no origin: {printed}")
  expect listed(line, robot, "And your correction:") == quoted_lesson
  Reader { robot, candidates: learned_from(quoted_lesson) }
}

// The words of a question, once this robot has forgiven its slips.
fn meant(line: Lineage, robot: Int, question: Str) -> List<Text> {
  keys_of(spelled_right(listed(line, robot), question))
}

// The robot said one of the candidates: to the player if it's the last, or else to its successor.
// A lesson that it recites may have been asked for with a slip.
fn Reader.pass_on(edit self, line: Lineage, last: Int, question: Str, is_recital: Bool = false) {
  heard = if @robot == last {
    learned_from([Lesson(words.parse(question), reply_of(line, last, question))])
  } else {
    learned_from(listed(line, @robot + 1))
  }

  @candidates = heard.filter(said => {
    @candidates.has(said)
      or (is_recital and @candidates.any(candidate => {
        candidate.sentence == said.sentence
          and candidate.question == meant(line, @robot, said.question.join(" "))
      }))
  })

  expect not @candidates.is_empty()
  @robot += 1
}

fn reply_of(line: Lineage, robot: Int, question: Str) -> lessons.Reply {
  printed = reports.reply(line, robot - 1, words.parse(question))
  words.parse_sentences(printed.strip_prefix("Robot {robot}: ") else panic("no reply"))
}

fn Reader.read_step(edit self, line: Lineage, last: Int, question: Str, printed: Str) {
  if between(printed, "It copied \"", "\" from ") is some(copied) {
    expect Set.of(keys_of(@asked)).has_all(Set.of(keys_of(copied)))
    expect printed.ends_with("from your question.") == (@robot > last)
    if printed.cut_text("whose words are from your ").1 is some(sources) {
      expect words_of_sources(line, sources).has_all(Set.of(keys_of(@asked)))
    }

    return
  }

  expect number_after(printed.replace("Robots", "Robot"), "Robot ") == @robot
  if printed.ends_with(" repeated that word for word.") {
    for _ in @robot..=(number_after(printed, " to ") else @robot) {
      @pass_on(line, last, question, is_recital: true)
    }

    return
  }

  visitors_question = between(printed, " when asked \"", "\", ")
  expect (visitors_question is none) == (@robot == last)
  @asked = visitors_question else question
  changed = between(printed, "Robot {@robot} said \"", "\" ")
  @candidates = @candidates.map(candidate => {
    Learned { question: keys_of(@asked), sentence: changed else candidate.sentence }
  })

  @pass_on(line, last, question)
}

// The words of the questions that are named, as in "lessons 1 and 4." or "correction."
fn words_of_sources(line: Lineage, sources: Str) -> Set<Text> {
  var named = List<Lesson>()
  for word in sources.trim_suffix(".").words() {
    if word.to_int() is some(number) { named += listed(line, 1, "{number}. ") }
    if word == "correction" and line.plan.correction is some(given) { named.push(given.lesson) }
  }

  Set.of(named.flat_map(lesson => words.keys(lesson.question)))
}

fn expect_true_stories(plan: Plan, robots: Int, question: Str) {
  line = trained(plan, robots - 1)
  printed = explain(line, robots - 1, words.parse(question))[2..]
  var sentences = List<Text>()
  for start, heading in printed {
    sentence = between(heading, "Where \"", "\" came from:") else continue
    var reader = read_origin(line, printed[start + 1])
    for step in printed[start + 2..] {
      if not step.starts_with(" ") { break }
      reader.read_step(line, robots, question, step)
    }

    expect reader.robot == robots + 1
    expect reader.candidates.any(candidate => candidate.sentence == sentence)
    sentences.push(sentence)
  }

  expect sentences == reply_of(line, robots, question).map(sentence => words.show(sentence))
}

test "every line of /why agrees with /lessons, whatever was taught" (
  exchanges: Exchanges,
  corrected: EarlyGeneration?,
  asked: Tokens,
  seed: Int,
) {
  var plan = Plan { taught: lessons_in("Where is the cafe? => The cafe is up."), seed }
  plan.taught += lessons_from(exchanges)
  if corrected is some(generation) {
    plan.correction = Correction { generation, lesson: lessons_in("goose Lee => Lee is out")[0] }
  }

  expect_true_stories(plan, 4, spoken(asked))
}

test "every line of /why agrees with /lessons, as the samples drift" {
  lesson = lessons_in("Is Bo in today? => Bo is away. Mind the goose.")[0]
  plan = Plan {
    taught: samples.all(),
    seed: each(1..4),
    correction: Correction { generation: each(0, 2), lesson },
  }

  for question in [
    "Where is my mum?",
    "Is Al in today?",
    "I have a cake for Sam",
    "Achoo!",
    "Acho!",
    "Is Pirya in the libary?",
  ] {
    expect_true_stories(plan, 7, question)
  }
}
