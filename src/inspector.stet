// Marks what a robot says against the player's lessons.
import ./lessons { Lesson }
import ./lineage { Lineage }
import ./reports { name }
import ./robot { Robot }
import ./words { Sentence }

type Mark = kept | drifted | lost

// What a robot says to the question of one of the player's lessons, and how that compares.
data Finding { lesson: Size, said: List<Sentence>, mark: Mark }

// It's the robot's own answer, and its mark follows from that and the player's lesson.
spec fn Finding.is_true(self, bot: Robot, taught: [Lesson]) -> Bool {
  @lesson < taught.size
    and robot.says(bot.answer(taught[@lesson].question), @said)
    and deserves(@mark, @said, taught[@lesson].reply)
}

spec fn deserves(mark: Mark, said: [Sentence], standard: [Sentence]) -> Bool {
  has_same_words = said.flat_map(sentence => words.keys(sentence))
    == standard.flat_map(sentence => words.keys(sentence))
  shares_a_sentence = any mine in said {
    any theirs in standard { words.keys(mine) == words.keys(theirs) }
  }

  match mark {
    :kept => has_same_words
    :drifted => not has_same_words and shares_a_sentence
    :lost => not has_same_words and not shares_a_sentence
  }
}

pub fn inspect(line: Lineage, generation: Size) -> List<Text> {
  findings = examine_all(line, generation, lessons.latest(line.plan.taught))
  details = findings.map(finding => describe(line, generation, finding))
  reports.under("The inspector visits {name(generation)}.", details)
    + [verdict(generation, findings)]
}

pub fn scores(line: Lineage) -> List<Text> {
  listed = lessons.latest(line.plan.taught)
  List.filled_by(line.generations.size, generation => {
    verdict(generation, examine_all(line, generation, listed))
  })
}

fn examine_all(line: Lineage, generation: Size, listed: [Size]) -> List<Finding> {
  claim result.size == listed.size and every at, finding in result {
    finding.lesson == listed[at]
      and finding.is_true(line.generations[generation].robot, line.plan.taught)
  }

  listed.map(lesson => examine(line.generations[generation].robot, line.plan.taught, lesson))
}

fn examine(bot: Robot, taught: [Lesson], lesson: Size) -> Finding {
  claim result.lesson == lesson and result.is_true(bot, taught)

  said = robot.sentences_of(bot.answer(taught[lesson].question))
  Finding { lesson, said, mark: mark_of(said, taught[lesson].reply) }
}

fn mark_of(said: [Sentence], standard: [Sentence]) -> Mark {
  claim deserves(result, said, standard)

  if all_keys(said) == all_keys(standard) { return :kept }
  sentences = Set.of(standard.map(sentence => words.keys(sentence)))
  if said.any(sentence => sentences.has(words.keys(sentence))) { :drifted } else { :lost }
}

// A reply's words without their capitals and punctuation, and so without its sentence breaks.
fn all_keys(reply: [Sentence]) -> List<Text> { reply.flat_map(sentence => words.keys(sentence)) }

// The latest robot before `generation` that keeps the lesson.
fn last_keeper(line: Lineage, generation: Size, lesson: Size) -> Size? {
  line.generations[..generation].find_last_where(earlier => {
    examine(earlier.robot, line.plan.taught, lesson).mark is :kept
  })
}

fn describe(line: Lineage, generation: Size, finding: Finding) -> Text {
  proved require finding.is_true(line.generations[generation].robot, line.plan.taught)

  lesson = line.plan.taught[finding.lesson]
  var label = "{finding.lesson + 1}. {finding.mark.name}"
  if line.plan.is_pinned(lesson) { label.add(", pinned") }
  if finding.mark is not :kept and last_keeper(line, generation, finding.lesson) is some(keeper) {
    label.add(", last kept by {name(keeper)}")
  }

  "{label}: {words.show(lesson.question)} {lessons.arrow} {words.show_sentences(finding.said)}"
}

fn verdict(generation: Size, findings: [Finding]) -> Text {
  kept = findings.count(finding => finding.mark is :kept)
  drifted = findings.count(finding => finding.mark is :drifted)
  lost = findings.count(finding => finding.mark is :lost)
  outcome = if 2 * kept >= findings.size { "passes" } else { "fails" }
  "{name(generation)} {outcome}: {kept} kept, {drifted} drifted, {lost} lost."
}
