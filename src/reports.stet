// Words what the robots know and say, for the player to read.
import ./habits { Habit }
import ./lineage { Lineage }
import ./robot
import ./rules { Rule }
import ./words { Question }

const cues_shown = 4

pub const nothing_taught = "You haven't taught Robot 1 anything yet."

pub fn under(heading: Str, lines: [Text]) -> List<Text> {
  var all: List<Text> = [heading]
  for line in lines { all.push("  {line}") }
  all
}

pub fn name(generation: Size) -> Text { "Robot {generation + 1}" }

pub fn reply(line: Lineage, generation: Size, question: Question) -> Text {
  remarks = line.generations[generation].robot.answer(question)
  if remarks.is_empty() { return "{name(generation)} blinks at you." }
  "{name(generation)}: {robot.show(remarks)}"
}

pub fn all_replies(line: Lineage, question: Question, from: Size) -> List<Text> {
  var lines = List<Text>()
  for generation in from..line.generations.size { lines.push(reply(line, generation, question)) }
  lines
}

pub fn lessons_of(line: Lineage, generation: Size) -> List<Text> {
  known = line.generations[generation].robot.lessons
  if known.is_empty() {
    if generation == 0 { return [nothing_taught] }
    return ["{name(generation)} overheard nothing."]
  }

  heading = if generation == 0 {
    "You taught Robot 1:"
  } else {
    "{name(generation)} overheard {name(generation - 1)}:"
  }

  under(heading, List.filled_by(known.size, at => {
    label: Text = if line.is_correction(generation, at) {
      "And your correction:"
    } else {
      "{at + 1}."
    }

    "{label} {known[at].text()}"
  }))
}

pub fn mind(line: Lineage, generation: Size) -> List<Text> {
  bot = line.generations[generation].robot
  if bot.rules.is_empty() { return ["{name(generation)} hasn't a thought in its head."] }
  thoughts = bot.rules.map(describe_rule) + bot.habits.map(describe_habit)
  under("{name(generation)} has worked out:", thoughts)
}

fn describe_rule(rule: Rule) -> Text {
  cues = rule.cues_in(Set.of(rule.cues.keys())).first_items(cues_shown).map(((key, _)) => key)
  "[{cues.join(" ")}] => {rule.pattern}"
}

pub fn describe_habit(habit: Habit) -> Text {
  match habit.trigger {
    :always => "policy: tell everyone \"{habit.pattern}\""
    :word(key) => "habit: on hearing \"{key}\", say \"{habit.pattern}\""
  }
}
