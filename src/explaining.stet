// Tells the story of a reply, from the player's lesson to the robot that said it.
import ./lineage { Lineage }
import ./reports { name, under }
import ./robot { Reason, Remark }
import ./tracing { Link }
import ./visitors { Basis }
import ./words { Question }

// A robot's saying of a sentence. `basis` is none if it was said to the player.
data Saying { generation: Size, question: read Question, basis: Basis?, remark: Remark }

const cues_shown = 3

pub fn explain(line: Lineage, generation: Size, question: Question) -> List<Text> {
  var lines: List<Text> = ["You: {words.show(question)}", reports.reply(line, generation, question)]
  for remark in line.generations[generation].robot.answer(question) {
    last = Saying { generation, question, basis: none, remark }
    lines += under("Where {quoted(words.show(remark.sentence))} came from:", story(line, last))
  }

  lines
}

fn story(line: Lineage, last: Saying) -> List<Text> {
  proved require last.generation < line.generations.size
    and last.remark.source.is_in(line.generations[last.generation].robot.lessons)

  links = tracing.ancestry(line, Link { generation: last.generation, place: last.remark.source })
    .reversed()
  sayings = links[1..].map(link => overheard_saying(line, link)) + [last]

  var lines: List<Text> = [describe_origin(line, links[0])]
  for run in sayings.chunks_by(saying => saying.remark.reason is :recited) {
    if run[0].remark.reason is :recited {
      lines.push(describe_recitals(run))
    } else {
      for saying in run { lines += describe_improvisation(line, saying) }
    }
  }

  lines
}

fn overheard_saying(line: Lineage, link: Link) -> Saying {
  demonstration = line.generations[link.generation].heard[link.place.lesson]
  Saying {
    generation: link.generation - 1,
    question: demonstration.visit.question,
    basis: demonstration.visit.basis,
    remark: demonstration.remarks[link.place.sentence],
  }
}

fn describe_origin(line: Lineage, origin: Link) -> Text {
  lesson = line.generations[origin.generation].robot.lessons[origin.place.lesson]
  if line.is_correction(origin.generation, origin.place.lesson) {
    return "Your correction to {name(origin.generation)}: {lesson.text()}"
  }

  "Your lesson {origin.place.lesson + 1}: {lesson.text()}"
}

fn describe_recitals(run: [Saying]) -> Text {
  first = run[0].generation
  last = run[run.size - 1].generation
  who = if first == last { name(first) } else { "Robots {first + 1} to {last + 1}" }
  "{who} repeated that word for word."
}

fn describe_improvisation(line: Lineage, saying: Saying) -> List<Text> {
  source = saying.remark.source
  model = line.generations[saying.generation].robot.lessons[source.lesson].reply[source.sentence]
  sentence = words.show(saying.remark.sentence)
  asker = if saying.basis is none {
    "to you"
  } else {
    "when asked {quoted(words.show(saying.question))}"
  }

  said = if sentence == words.show(model) { "it" } else { quoted(sentence) }
  var lines: List<Text> = [
    "{name(saying.generation)} said {said} {asker}, {describe_reason(saying.remark.reason)}.",
  ]

  known = Set.of(words.keys(model))
  copied =
    saying.remark.sentence.filter(word => not word.key.is_empty() and not known.has(word.key))
  if not copied.is_empty() {
    spellings = copied.map(word => word.spelling).join(" ")
    lines.push("  It copied {quoted(spellings)} from {describe_asker(saying.basis)}.")
  }

  lines
}

fn describe_reason(reason: Reason) -> Text {
  match reason {
    :recited => "word for word"
    :cued(keys) => "going by {keys.first_items(cues_shown).map(key => quoted(key)).join(", ")}"
    :guessed => "as a wild guess"
    :came_along => "since it came with the answer"
    :habit(:word(key)) => "out of a habit set off by {quoted(key)}"
    :habit(:always) => "as a matter of policy"
  }
}

fn describe_asker(basis: Basis?) -> Text {
  match basis {
    none => "your question"
    some(:correction) => "that visitor, whose words are from your correction"
    some(:repeated(lesson)) => "that visitor, whose words are from your lesson {lesson + 1}"
    some(:swapped(first, second)) | some(:joined(first, second)) =>
      "that visitor, whose words are from your lessons {first + 1} and {second + 1}"
  }
}

fn quoted(text: Str) -> Text { "\"{text}\"" }
