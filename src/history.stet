// The news of each handover: which sentences died out, and which habits took hold.
import ./blanks
import ./lessons { Lesson, Place }
import ./lineage { Lineage }
import ./patterns
import ./reports { name }
import ./tracing { Link }
import ./words { Sentence }

// One of the player's sentences. `pattern` has the blanks of its own lesson, and `shown` has those
// of the first lesson that has it word for word. Losses are told apart by how they're shown.
data Origin { pattern: Text, shown: Text }

// For each sentence of each of a robot's lessons, the player's sentence that began it.
type Origins = List<List<Origin>>

// How each of the player's sentences is shown, by its wording.
type Showings = Map<Text, Text>

// Tells of the generations from `first` on.
pub fn tell(line: Lineage, first: Size) -> List<Text> {
  var lines = List<Text>(), showings = Showings()
  var earlier = origins(line, 0, [], edit showings)
  var left = all_shown(earlier).intersection(left_standing(line, earlier))
  for generation in 1..line.generations.size {
    later = origins(line, generation, earlier, edit showings)
    passed_on = all_shown(later)
    missing = left.difference(passed_on)
    lingering = still_said(missing, line.generations[generation].robot.lessons, later, showings)
    if generation >= first {
      lost = missing.difference(lingering)
      lines += reports.under(
        heading(line, generation),
        lost.map(pattern => "lost: \"{pattern}\"") + new_habits(line, generation),
      )
    }

    left = passed_on.union(lingering)
    earlier = later
  }

  lines
}

fn origins(line: Lineage, generation: Size, earlier: Origins, edit showings: Showings) -> Origins {
  known = line.generations[generation].robot.lessons
  List.filled_by(known.size, lesson => List.filled_by(known[lesson].reply.size, sentence => {
    if tracing.parent(line, Link { generation, place: Place { lesson, sentence } })
        is some(parent) {
      return earlier[parent.place.lesson][parent.place.sentence]
    }

    given = known[lesson].reply[sentence]
    pattern = patterns.show(given, blanks.find(known[lesson].question, given, Set()))
    Origin { pattern, shown: showings.get_or_insert(wording(given), pattern) }
  }))
}

fn wording(sentence: Sentence) -> Text { patterns.show(sentence, []) }

fn all_shown(found: Origins) -> Set<Text> {
  Set.of(found.flat_map(reply => reply.map(origin => origin.shown)))
}

// Those of the `missing` that a robot's lessons have all the same: word for word, as when a blank
// has made one sentence into another, or from a lesson that has those very blanks.
fn still_said(
  missing: Set<Text>,
  known: [Lesson],
  found: Origins,
  showings: Showings,
) -> Set<Text> {
  if missing.is_empty() { return missing }

  said =
    known.flat_map(lesson => lesson.reply.filter_map(sentence => showings.get(wording(sentence))))
  missing.intersection(Set.of(said + found.flat_map(reply => reply.map(origin => origin.pattern))))
}

fn heading(line: Lineage, generation: Size) -> Text {
  conversations = line.generations[generation].heard.size.with_noun("conversation", "conversations")
  "{name(generation)} overhears {conversations}, and replaces {name(generation - 1)}."
}

// The first robot's sentences, but for those that are only in lessons that the player's later
// lessons overrule. A correction comes after those lessons, and rules nothing out here.
fn left_standing(line: Lineage, first_origins: Origins) -> Set<Text> {
  taught = line.plan.taught
  replies = lessons.standing(taught).map(at => first_origins[at]) + first_origins[taught.size..]
  all_shown(replies)
}

// A habit whose trigger only moves to another word isn't news.
fn new_habits(line: Lineage, generation: Size) -> List<Text> {
  inherited = line.generations[generation - 1].robot.habits
  line.generations[generation].robot.habits
    .filter(habit => {
      not inherited.any(
        had => had.pattern == habit.pattern and had.is_policy() == habit.is_policy()
      )
    })
    .map(habit => "new {reports.describe_habit(habit)}")
}
