// Finds which of the player's sentences die out. A sentence is lost at the handover after which a
// robot's lessons have neither it nor a sentence that came from it.
import ./blanks
import ./lessons { Lesson }
import ./lineage { Generation, Lineage, Plan }
import ./patterns
import ./words { Sentence }

// One of the player's sentences. Those with the same label count as one.
data Origin {
  pattern: Text,  // With the blanks of its own lesson.
  label: Text,    // The pattern of the first lesson that has it word for word.
}

// For each sentence of each of some lessons, the player's sentence that began it.
type Origins = List<List<Origin>>

// A sentence's label, and the robot that the player first gave that sentence to.
data Debut { label: Text, generation: Size }

// All that the player gave: each generation's sentences, and their debuts by their exact words.
type Catalog { given: Map<Size, Origins> = Map(), debuts: Map<Text, Debut> = Map() }

// Returns the labels that are lost at each handover, starting with the one to the second robot.
pub fn find(line: Lineage) -> List<Set<Text>> {
  catalog = Catalog(line.plan)
  var origins = catalog.given_to(0)
  var surviving = standing_labels(line.plan.taught, origins)
  var found = List<Set<Text>>()
  for generation in 1..line.generations.size {
    successor = line.generations[generation]
    origins = inherited(successor, origins) + catalog.given_to(generation)
    passed_on = labels(origins)

    var lost = surviving.difference(passed_on)
    if not lost.is_empty() {
      lost = lost.difference(catalog.lookalikes(successor.robot.lessons, origins, generation))
    }

    surviving = passed_on.union(surviving.difference(lost))
    found.push(lost)
  }

  found
}

fn labels(origins: Origins) -> Set<Text> {
  Set.of(origins.flat_map(reply => reply.map(origin => origin.label)))
}

// The first robot's labels, but for those that are only in lessons that the player's later lessons
// overrule. A correction comes after those lessons, and rules nothing out here.
fn standing_labels(taught: [Lesson], origins: Origins) -> Set<Text> {
  standing = lessons.standing(taught).map(at => origins[at]) + origins[taught.size..]
  labels(origins).intersection(labels(standing))  // This keeps the order that they were taught in.
}

// The origins of what a successor overheard, given those of its teacher's lessons.
fn inherited(successor: Generation, teachers: Origins) -> Origins {
  successor.heard.map(demonstration => {
    demonstration.remarks.map(remark => teachers[remark.source.lesson][remark.source.sentence])
  })
}

// The labels that a robot's lessons have by another route: word for word, as when a blank has made
// one sentence into another, or from a lesson that has those very blanks.
fn Catalog.lookalikes(self, known: [Lesson], origins: Origins, generation: Size) -> Set<Text> {
  word_for_word: List<Text> = known.flat_map(lesson => lesson.reply.filter_map(sentence => {
    debut = try @debuts.get(verbatim(sentence))
    if debut.generation <= generation { debut.label } else { none }
  }))

  Set.of(word_for_word + origins.flat_map(reply => reply.map(origin => origin.pattern)))
}

fn Catalog.new(plan: Plan) -> Catalog {
  var catalog = Catalog {}
  for lesson in plan.taught { catalog.add(lesson, 0) }
  if plan.correction is some(given) { catalog.add(given.lesson, given.generation) }
  catalog
}

fn Catalog.add(edit self, lesson: Lesson, generation: Size) {
  var origins = List<Origin>()
  for sentence in lesson.reply {
    pattern = patterns.show(sentence, blanks.find(lesson.question, sentence, Set()))
    debut = @debuts.get_or_insert(verbatim(sentence), Debut { label: pattern, generation })
    origins.push(Origin { pattern, label: debut.label })
  }

  @given.get_or_insert(generation, []).push(origins)
}

fn Catalog.given_to(self, generation: Size) -> Origins { @given.get(generation) else [] }

// The sentence as it's written, whatever its final full stops.
fn verbatim(sentence: Sentence) -> Text { patterns.show(sentence, []) }
