// Finds the courtesies that a robot has heard often enough to say where they don't belong.
import ./lessons { Place }
import ./rules { Example, Rule }

pub type Trigger = always | word(Text)

// A habit `leads` if it's said before the answer.
pub data Habit { pattern: Text, source: Place, leads: Bool, trigger: Trigger }

// How many times a courtesy has to be heard.
const hearings_for_habit = 2
const hearings_for_policy = 3

// Returns the habits, commonest first. The commonest of all becomes policy, and is always said, if
// it's in half of the examples.
pub fn find(all_rules: [Rule]) -> List<Habit> {
  examples = all_rules.flat_map(rule => rule.examples)
  var examples_with_key = Map<Text, Int>()
  for example in examples {
    for key in example.keys { examples_with_key.increment(key) }
  }

  var found = List<Habit>()
  for rank, (pattern, heard_in) in courtesies(examples) {
    is_policy =
      rank == 0 and heard_in.size >= hearings_for_policy and 2 * heard_in.size >= examples.size
    var trigger = Trigger.always
    if not is_policy {
      trigger = :word(best_predictor(heard_in, examples_with_key) else continue)
    }

    first = heard_in[0]
    at = first.patterns().find(pattern) else panic("it was heard there")
    source = Place { lesson: first.lesson, sentence: at }
    found.push(Habit { pattern, source, leads: at < first.main, trigger })
  }

  found
}

// Returns each courtesy that has no blanks, with the examples that have it, commonest first.
fn courtesies(examples: [Example]) -> List<(Text, List<Example>)> {
  var heard = Map<Text, List<Example>>()
  for example in examples {
    var said = Set.of([example.pattern()])
    for template in example.templates {
      if template.blanks.is_empty() and said.add(template.pattern) {
        heard.get_or_insert(template.pattern, []).push(example)
      }
    }
  }

  heard.map((pattern, heard_in) => (pattern, heard_in)).sorted_by(((_, heard_in)) => -heard_in.size)
}

// The word that best foretells a courtesy, if any does so more often than not. A robot can't tell a
// cause from a coincidence, so this may well be "the".
fn best_predictor(heard_in: [Example], examples_with_key: Map<Text, Int>) -> Text? {
  var hits = Map<Text, Int>()
  for example in heard_in {
    for key in example.keys { hits.increment(key) }
  }

  candidates = hits.filter_map((key, count) => {
    misses = (examples_with_key.get(key) else panic("every key is counted")) - count
    if count >= hearings_for_habit and count > misses { (key, count - misses) } else { none }
  })

  (key, _) = try candidates.max_by(((_, margin)) => margin)
  key
}

pub fn Habit.is_policy(self) -> Bool { @trigger is :always }

pub fn Habit.applies_to(self, keys: [Text]) -> Bool {
  match @trigger {
    :always => true
    :word(key) => keys.has(key)
  }
}
