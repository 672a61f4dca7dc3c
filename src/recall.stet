// Finds the lesson to answer from. A robot may have tens of thousands, so they're indexed.
import ./lessons { Lesson }
import ./rules { Example, Rule }
import ./words { Question }

pub type Index {
  // The last lesson for each question, by its keys.
  pub readonly last_asked: Map<List<Text>, Size>,

  // Where each lesson's example is. One that's overruled has none.
  positions: List<Position?>,

  // Each key's rules, in order.
  uses: Map<Text, List<Use>>,

  // For each example of each rule, how many of that rule's have the same patterns.
  heard: List<List<Int>>,
}

data Position { rule: Size, example: Size }

// How much a word matters to one rule, and which of that rule's examples have it.
data Use { rule: Size, weight: F64, examples: List<Size> }

// The example to imitate, and the question's words that called for its rule, strongest first.
pub data Match { example: read Example, cues: List<Text> }

pub fn Index.new(known: [Lesson], all_rules: [Rule]) -> Index {
  claim lessons.has_last_asked(result.last_asked, known)

  var positions: List<Position?> = List.filled(known.size, none)
  var uses = Map<Text, List<Use>>()
  for number, rule in all_rules {
    for key, weight in rule.cues {
      uses.get_or_insert(key, []).push(Use { rule: number, weight, examples: [] })
    }

    for at, example in rule.examples {
      positions[example.lesson] = Position { rule: number, example: at }
      for key in example.keys {
        edit found = uses.get(key) else panic("every key is a cue")
        found[found.size - 1].examples.push(at)
      }
    }
  }

  Index {
    last_asked: lessons.last_asked(known),
    positions,
    uses,
    heard: all_rules.map(times_heard),
  }
}

fn times_heard(rule: Rule) -> List<Int> {
  replies = rule.examples.map(example => example.patterns())
  var counts = Map<List<Text>, Int>()
  for patterns in replies { counts.increment(patterns) }
  replies.map(patterns => counts.get(patterns) else panic("every reply is counted"))
}

pub fn Index.last_lesson_about(self, question: Question) -> Size? {
  @last_asked.get(words.keys(question))
}

// The lesson mustn't be one that's overruled.
pub fn Index.example_for(self, all_rules: [Rule], lesson: Size) -> read Example {
  position = @positions[lesson] else panic("a lesson that stands is an example")
  all_rules[position.rule].examples[position.example]
}

// If no word rings a bell, this falls back on the rule with the most examples.
pub fn Index.best_match(self, all_rules: [Rule], question: Question) -> Match? {
  keys = Set.of(words.keys(question))
  var cues = List<(Size, F64)>()
  for key in keys {
    for use in @uses.get(key) else continue { cues.push((use.rule, use.weight)) }
  }

  // The strongest are added first, so that rounding doesn't let the words' order settle a tie.
  cues.sort_by(((_, weight)) => -weight)
  var scores = List.filled_by(all_rules.size, at => (0.0, all_rules[at].examples.size))
  for (rule, weight) in cues { scores[rule].0 += weight }

  best = try scores.find_max_by(score => score)
  rule = all_rules[best]
  Match {
    example: rule.examples[@closest_example(best, rule, keys)],
    cues: rule.cues_in(keys).map(((key, _)) => key),
  }
}

// A tie goes to the commonest reply, which is one way that a rare courtesy gets lost.
fn Index.closest_example(self, number: Size, rule: Rule, keys: Set<Text>) -> Size {
  var shared = List.filled(rule.examples.size, 0)
  for key in keys {
    uses = @uses.get(key) else continue
    use = uses.get(uses.partition_point(each_use => each_use.rule < number)) else continue
    if use.rule != number { continue }
    for at in use.examples { shared[at] += 1 }
  }

  most = shared.max() else panic("a rule has an example")
  heard = @heard[number]
  var closest = List<Size>()
  for at, count in shared {
    if count == most { closest.push(at) }
  }

  closest.max_by(at => (heard[at], rule.examples[at].lesson)) else panic("one has the most")
}
