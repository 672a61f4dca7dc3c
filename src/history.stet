// The news of each handover: which sentences died out, and which habits took hold.
import ./blanks
import ./lessons { Place }
import ./lineage { Lineage }
import ./reports { name }
import ./tracing { Link }

// For each sentence of each of a robot's lessons, the pattern of the player's sentence that began
// it.
type Origins = List<List<Text>>

// Tells of the generations from `first` on.
pub fn tell(line: Lineage, first: Size) -> List<Text> {
  var lines = List<Text>(), earlier = origins(line, 0, [])
  for generation in 1..line.generations.size {
    later = origins(line, generation, earlier)
    if generation >= first {
      var lost = losses(earlier, later)
      if generation == 1 { lost = lost.intersection(left_standing(line, earlier)) }
      lines += reports.under(
        heading(line, generation),
        lost.map(pattern => "lost: \"{pattern}\"") + new_habits(line, generation),
      )
    }

    earlier = later
  }

  lines
}

fn origins(line: Lineage, generation: Size, earlier: Origins) -> Origins {
  known = line.generations[generation].robot.lessons
  List.filled_by(known.size, lesson => List.filled_by(known[lesson].reply.size, sentence => {
    if tracing.parent(line, Link { generation, place: Place { lesson, sentence } })
        is some(parent) {
      return earlier[parent.place.lesson][parent.place.sentence]
    }

    given = known[lesson].reply[sentence]
    blanks.pattern(given, blanks.find(known[lesson].question, given, Set()))
  }))
}

fn heading(line: Lineage, generation: Size) -> Text {
  conversations = line.generations[generation].heard.size.with_noun("conversation", "conversations")
  "{name(generation)} overhears {conversations}, and replaces {name(generation - 1)}."
}

fn losses(earlier: Origins, later: Origins) -> Set<Text> {
  surviving = Set.of(later.flat_map(reply => reply))
  Set.of(earlier.flat_map(reply => reply)).difference(surviving)
}

// The first robot's sentences, but for those that are only in lessons that the player's later
// lessons overrule. A correction comes after those lessons, and rules nothing out here.
fn left_standing(line: Lineage, first_origins: Origins) -> Set<Text> {
  taught = line.plan.taught
  replies = lessons.standing(taught).map(at => first_origins[at]) + first_origins[taught.size..]
  Set.of(replies.flat_map(reply => reply))
}

// A habit whose trigger only moves to another word isn't news.
fn new_habits(line: Lineage, generation: Size) -> List<Text> {
  inherited = line.generations[generation - 1].robot.habits
  line.generations[generation].robot.habits
    .filter(habit => {
      not inherited.any(
        had => had.pattern == habit.pattern and had.is_policy() == habit.is_policy()
      )
    })
    .map(habit => "new {reports.describe_habit(habit)}")
}
