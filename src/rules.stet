// Sorts lessons into rules, which are kinds of reply, and works out which words call for each.
import ./blanks { Blank }
import ./lessons { Lesson, Reply, standing }
import ./patterns
import ./words { Question, Sentence }

// One sentence of a lesson's reply, as the robot understands it.
pub data Template { blanks: List<Blank>, pattern: Text }

// A lesson, with a template for each sentence. The one at `main` answers the question, and the
// others are courtesies.
pub data Example { lesson: Size, keys: Set<Text>, templates: List<Template>, main: Size }

// Examples whose main sentences have the same pattern. `cues` says how much each word matters.
pub data Rule { pattern: Text, examples: List<Example>, cues: Map<Text, F64> }

// How much a word matters, compared with an ordinary one.
const blank_weight = 0.5
const little_weight = 0.2

pub fn find(lessons: [Lesson]) -> List<Rule> {
  // At first, every copied word looks like a blank. Comparing examples shows which never change.
  var examples = List<Example>()
  for _, group in first_impressions(lessons).group_by(example => example.pattern()) {
    fixed = constant_keys(lessons, group)
    for example in group {
      examples.push(
        if fixed.is_empty() {
          example
        } else {
          Example { ..example, templates: templates(lessons[example.lesson], fixed) }
        }
      )
    }
  }

  groups = examples.group_by(example => example.pattern())
  var rules_with_key = Map<Text, Int>()
  for _, group in groups {
    for key in Set.of(group.flat_map(example => example.keys.keys())) {
      rules_with_key.increment(key)
    }
  }

  groups.map((pattern, group) => {
    Rule { pattern, examples: group, cues: weigh_cues(lessons, group, rules_with_key) }
  })
}

pub fn Example.pattern(self) -> Text { @templates[@main].pattern }
pub fn Example.patterns(self) -> List<Text> { @templates.map(template => template.pattern) }
pub fn Example.blanks(self) -> List<List<Blank>> { @templates.map(template => template.blanks) }

fn templates(lesson: Lesson, fixed: Set<Text>) -> List<Template> {
  lesson.reply.map(sentence => {
    found = blanks.find(lesson.question, sentence, fixed)
    Template { blanks: found, pattern: patterns.show(sentence, found) }
  })
}

// Leaves out a lesson that a later one contradicts.
fn first_impressions(lessons: [Lesson]) -> List<Example> {
  var examples = List<Example>()
  for at in standing(lessons) {
    lesson = lessons[at]
    examples.push(Example {
      lesson: at,
      keys: Set.of(words.keys(lesson.question)),
      templates: templates(lesson, Set()),
      main: 0,
    })
  }

  var replies_with = Map<Text, Int>()
  for reply in Set.of(examples.map(example => example.patterns())) {
    for pattern in reply { replies_with.increment(pattern) }
  }

  for edit example in examples {
    example.main = main_sentence(lessons[example.lesson].reply, example.templates, replies_with)
  }

  examples
}

// A sentence is likelier to be the answer if it uses the visitor's words, and less likely if it
// turns up in many kinds of reply or is as short as "Good morning!"
fn main_sentence(reply: Reply, templates: [Template], replies_with: Map<Text, Int>) -> Size {
  ranks = List.filled_by(reply.size, at => {
    is_long = reply[at].size > 2
    spread = replies_with.get(templates[at].pattern) else panic("every pattern is counted")
    (is_long and not templates[at].blanks.is_empty(), -spread, is_long)
  })

  ranks.find_max_by(rank => rank) else panic("a reply has a sentence")
}

// The words that all of a group's questions have, though not as little words: "a gate B" doesn't
// have the "A" of "a gate A". One question alone is no evidence.
fn constant_keys(lessons: [Lesson], group: [Example]) -> Set<Text> {
  if group.all(example => example.keys == group[0].keys) { return Set() }
  copyable = group.map(example => blanks.copyable_keys(lessons[example.lesson].question))
  copyable[0].filter(key => copyable.all(keys => keys.has(key)))
}

// A word matters if it's in many of this rule's questions, and in few other rules'.
fn weigh_cues(
  lessons: [Lesson],
  group: [Example],
  rules_with_key: Map<Text, Int>,
) -> Map<Text, F64> {
  var cues = Map<Text, F64>()
  for example in group {
    var seen = Set<Text>()
    for at, word in lessons[example.lesson].question {
      if word.key.is_empty() or not seen.add(word.key) { continue }
      is_copied = example.templates[example.main].blanks.any(blank => blank.asked.has(at))
      is_little = words.is_little(lessons[example.lesson].question, at)
      weight = if is_little { little_weight } else if is_copied { blank_weight } else { 1.0 }
      rivals = rules_with_key.get(word.key) else panic("every key is counted")
      cues.get_or_insert(word.key, 0.0) += weight / F64(group.size) / F64(rivals)
    }
  }

  cues
}

// Returns the rule's cues that are among `keys`, strongest first.
pub fn Rule.cues_in(self, keys: Set<Text>) -> List<(Text, F64)> {
  keys.filter_map(key => (key, try @cues.get(key))).sorted_by(((_, weight)) => -weight)
}
