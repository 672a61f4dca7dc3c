// The news of each handover: which sentences died out, and which habits took hold.
import ./lineage { Lineage }
import ./losses
import ./reports { name }

// Tells of the successors from generation `first` on.
pub fn tell(line: Lineage, first: Size) -> List<Text> {
  lost = losses.find(line)
  var lines = List<Text>()
  for generation in first..line.generations.size {
    news = lost[generation - 1].map(label => "lost: \"{label}\"") + new_habits(line, generation)
    lines += reports.under(heading(line, generation), news)
  }

  lines
}

fn heading(line: Lineage, generation: Size) -> Text {
  conversations = line.generations[generation].heard.size.with_noun("conversation", "conversations")
  "{name(generation)} overhears {conversations}, and replaces {name(generation - 1)}."
}

// A habit whose trigger only moves to another word isn't news.
fn new_habits(line: Lineage, generation: Size) -> List<Text> {
  inherited = line.generations[generation - 1].robot.habits
  line.generations[generation].robot.habits
    .filter(habit => {
      not inherited.any(
        had => had.pattern == habit.pattern and had.is_policy() == habit.is_policy()
      )
    })
    .map(habit => "new {reports.describe_habit(habit)}")
}
