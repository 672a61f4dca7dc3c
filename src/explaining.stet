// Tells the story of a reply, from the player's lesson to the robot that said it.
import ./lineage { Lineage }
import ./reports { name, under }
import ./robot { Reason }
import ./tracing { Link, Saying, is_from_player }
import ./visitors { Basis }
import ./words { Question }

const cues_shown = 3

pub fn explain(line: Lineage, generation: Size, question: Question) -> List<Text> {
  var lines: List<Text> = ["You: {words.show(question)}", reports.reply(line, generation, question)]
  for remark in line.generations[generation].robot.answer(question) {
    last = Saying { generation, question, basis: none, remark }
    lines += under("Where {quoted(words.show(remark.sentence))} came from:", story(line, last))
  }

  lines
}

fn story(line: Lineage, last: Saying) -> List<Text> {
  proved require last.is_true(line)

  sayings = tracing.sayings(line, last)
  proof runs_are_in_order(sayings)
  var lines: List<Text> = [describe_origin(line, sayings[0].source())]
  for run in sayings.chunks_by(saying => saying.remark.reason is :recited) {
    if run[0].remark.reason is :recited {
      lines.push(describe_recitals(run))
    } else {
      for saying in run { lines += describe_improvisation(line, saying) }
    }
  }

  lines
}

spec fn are_in_order(sayings: [Saying]) -> Bool {
  every at in 1..sayings.size { sayings[at].generation == sayings[at - 1].generation + 1 }
}

proof fn runs_are_in_order(sayings: [Saying]) {
  require are_in_order(sayings)
  claim every run in sayings.chunks_by(saying => saying.remark.reason is :recited) {
    are_in_order(run)
  }

  decreases sayings.size

  if sayings.chunks_by(saying => saying.remark.reason is :recited).first() is some(first) {
    runs_are_in_order(sayings[first.size..])
  }
}

fn describe_origin(line: Lineage, origin: Link) -> Text {
  proved require origin.is_in(line) and is_from_player(line, origin)

  // It quotes the player's own lesson, by the player's number for it, or else the correction.
  claim if origin.generation == 0 and line.plan.taught.get(origin.place.lesson) is some(taught) {
    result == "Your lesson {origin.place.lesson + 1}: {taught.text()}"
  } else {
    line.plan.correction is some(given)
      and result == "Your correction to {name(given.generation)}: {given.lesson.text()}"
  }

  lesson = line.generations[origin.generation].robot.lessons[origin.place.lesson]
  if line.is_correction(origin.generation, origin.place.lesson) {
    return "Your correction to {name(origin.generation)}: {lesson.text()}"
  }

  "Your lesson {origin.place.lesson + 1}: {lesson.text()}"
}

fn describe_recitals(run: [Saying]) -> Text {
  // Every robot in the range that's printed did recite it.
  proved require are_in_order(run) and every saying in run { saying.remark.reason is :recited }

  first = run[0].generation
  last = run[run.size - 1].generation
  who = if first == last { name(first) } else { "Robots {first + 1} to {last + 1}" }
  "{who} repeated that word for word."
}

fn describe_improvisation(line: Lineage, saying: Saying) -> List<Text> {
  proved require saying.is_true(line)

  source = saying.remark.source
  model = line.generations[saying.generation].robot.lessons[source.lesson].reply[source.sentence]
  sentence = words.show(saying.remark.sentence)
  asker = if saying.basis is none {
    "to you"
  } else {
    "when asked {quoted(words.show(saying.question))}"
  }

  said = if sentence == words.show(model) { "it" } else { quoted(sentence) }
  var lines: List<Text> = [
    "{name(saying.generation)} said {said} {asker}, {describe_reason(saying.remark.reason)}.",
  ]

  known = Set.of(words.keys(model))
  copied =
    saying.remark.sentence.filter(word => not word.key.is_empty() and not known.has(word.key))
  if not copied.is_empty() {
    spellings = copied.map(word => word.spelling).join(" ")
    lines.push("  It copied {quoted(spellings)} from {describe_asker(saying.basis)}.")
  }

  lines
}

fn describe_reason(reason: Reason) -> Text {
  match reason {
    :recited => "word for word"
    :recognized => "taking the question for one that it knew"
    :cued(keys) => "going by {keys.first_items(cues_shown).map(key => quoted(key)).join(", ")}"
    :guessed => "as a wild guess"
    :came_along => "since it came with the answer"
    :habit(:word(key)) => "out of a habit set off by {quoted(key)}"
    :habit(:always) => "as a matter of policy"
  }
}

fn describe_asker(basis: Basis?) -> Text {
  match basis {
    none => "your question"
    some(:correction) => "that visitor, whose words are from your correction"
    some(:repeated(lesson)) => "that visitor, whose words are from your lesson {lesson + 1}"
    some(:swapped(first, second)) | some(:joined(first, second)) =>
      "that visitor, whose words are from your lessons {first + 1} and {second + 1}"
  }
}

fn quoted(text: Str) -> Text { "\"{text}\"" }
