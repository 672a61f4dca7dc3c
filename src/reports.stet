// Words what the robots know and say, for the player to read.
import ./habits { Habit }
import ./lessons { Lesson }
import ./robot { Robot }
import ./rules { Rule }

const cues_shown = 4

pub fn under(heading: Str, lines: [Text]) -> List<Text> {
  var all: List<Text> = [heading]
  for line in lines { all.push("  {line}") }
  all
}

pub fn numbered(lessons: [Lesson]) -> List<Text> {
  List.filled_by(lessons.size, at => "{at + 1}. {lessons[at].text()}")
}

pub fn mind(name: Str, bot: Robot) -> List<Text> {
  if bot.rules.is_empty() { return ["{name} hasn't a thought in its head."] }
  under("{name} has worked out:", bot.rules.map(describe_rule) + bot.habits.map(describe_habit))
}

fn describe_rule(rule: Rule) -> Text {
  cues = rule.cues_in(Set.of(rule.cues.keys())).first_items(cues_shown).map(((key, _)) => key)
  "[{cues.join(" ")}] => {rule.pattern}"
}

fn describe_habit(habit: Habit) -> Text {
  match habit.trigger {
    :always => "policy: tell everyone \"{habit.pattern}\""
    :word(key) => "habit: on hearing \"{key}\", say \"{habit.pattern}\""
  }
}
