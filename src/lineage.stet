// The line of robots, each trained by overhearing the one before. Generations count from 0 here,
// and from 1 for the player.
import random
import ./lessons { Lesson, Reply }
import ./robot { Remark, Robot, says, sentences_of }
import ./visitors { Visit }
import ./words

// Everything that the player decides. The same plan always gives the same robots.
pub data Plan {
  taught: List<Lesson> = [],
  demonstrations: Int? = none,
  seed: Int = 1,
  correction: Correction? = none,
  pins: List<Pin> = [],
}

pub data Correction { generation: Size, lesson: Lesson }

// A question that's asked at every handover. It's kept as its keys, so that it doesn't depend on
// any one lesson's number or wording.
pub type Pin = List<Text>

pub const max_pins = 3

pub fn pin_for(lesson: Lesson) -> Pin { words.keys(lesson.question) }

pub fn Plan.is_pinned(self, lesson: Lesson) -> Bool { @pins.has(pin_for(lesson)) }

pub fn Plan.unpin(edit self, lesson: Lesson) {
  claim self == Plan { ..old self, pins: @pins } and @pins.size <= old @pins.size
  claim every pin: Pin {
    @pins.has(pin) == ((old @pins).has(pin) and pin != pin_for(lesson))
  }

  claim if are_distinct(old @pins) { are_distinct(@pins) }

  @pins.retain(pin => pin != pin_for(lesson))
}

// There are at most three pins, each for a different question that the player has taught, and they
// leave room for other visitors.
pub spec fn Plan.has_sound_pins(self) -> Bool {
  @pins.size <= 3
    and (@pins.is_empty() or @pins.size < @limit())
    and are_distinct(@pins)
    and are_taught(@pins, @taught)
}

pub spec fn are_distinct(pins: [Pin]) -> Bool {
  every at, pin in pins {
    every earlier in 0..at { pins[earlier] != pin }
  }
}

pub spec fn are_taught(pins: [Pin], taught: [Lesson]) -> Bool {
  every pin in pins {
    any lesson in taught { pin_for(lesson) == pin }
  }
}

// This is why the usual limit always leaves room for other visitors.
pub proof fn pins_dont_outnumber_lessons(pins: [Pin], taught: [Lesson]) {
  require pins.size <= 3, are_distinct(pins), are_taught(pins, taught)
  claim pins.size <= taught.size
}

// A visitor for each pin, who repeats its last lesson's question. They come in the lessons' order.
fn pinned_visits(pins: [Pin], taught: [Lesson]) -> List<Visit> {
  claim result.size == pins.size
  claim every visit in result { visit.is_drawn_from(taught) }
  claim every pin in pins {
    any visit in result { words.keys(visit.question) == pin }
  }

  positions = pins.map(pin => last_lesson_for(pin, taught)).sorted()
  positions.map(at => Visit { question: taught[at].question, basis: :repeated(at) })
}

fn last_lesson_for(pin: Pin, taught: [Lesson]) -> Size {
  claim result < taught.size and pin_for(taught[result]) == pin

  taught.find_last_where(lesson => pin_for(lesson) == pin) else panic("a pin has a lesson")
}

// The lessons that the player gives this generation in person. The correction is last, so it wins.
pub fn Plan.given_to(self, generation: Int) -> List<Lesson> {
  // The first robot is given the player's lessons, and then nothing but a correction.
  claim if generation == 0 {
    if @correction is some(meant) and meant.generation == 0 {
      result == @taught + [meant.lesson]
    } else {
      result == @taught
    }
  }

  // No successor is given one of the first robot's lessons, or another robot's correction.
  claim if generation > 0 {
    result.size <= 1 and every lesson in result {
      @correction is some(meant) and meant.generation == generation and meant.lesson == lesson
    }
  }

  claim if @correction is some(meant) and meant.generation == generation {
    result.last() == meant.lesson
  }

  var given: List<Lesson> = if generation == 0 { @taught } else { [] }
  if @correction is some(correction) and correction.generation == generation {
    given.push(correction.lesson)
  }

  given
}

// How many conversations each successor overhears. Unless the player chooses, it's three for every
// two lessons, so that about one lesson in five is missed each time, however many there are.
pub fn Plan.limit(self) -> Int { @demonstrations else (3 * @taught.size).ceil_div(2) }

// The successors can be allowed this many conversations in all, since each is kept in memory.
pub const max_conversations = 50_000

// The corrected robot always shows off its correction. This is the chance that a later robot is
// asked the same question.
const correction_chance = 0.75

// The visitor's words are the player's, from where its basis says.
pub spec fn Plan.accounts_for(self, visit: Visit) -> Bool {
  if visit.basis is not :correction { return visit.is_drawn_from(@taught) }
  @correction is some(correction) and visit.question == correction.lesson.question
}

// The visitors whom this generation overhears. Pinned questions take the first places. Its rules
// are lemmas in promises.stet, since claims here would hide this body from proofs that compare two
// plans.
pub fn Plan.visits(self, generation: Size) -> List<Visit> {
  pinned_visits(@pins, @taught) + @visits_without_pins(generation)[@pins.size..]
}

// Each generation has its own random numbers, so a correction changes no visitor but the last, and
// the player sees just what the correction did.
fn Plan.visits_without_pins(self, generation: Size) -> List<Visit> {
  claim result.size == if @taught.is_empty() { 0 } else { max(@limit(), 0) }
  claim every visit in result { @accounts_for(visit) }

  var rng = random.stream(@seed, generation)
  var visits = visitors.draw(@taught, @limit(), edit rng)
  if @correction is some(correction)
      and correction.generation < generation
      and (correction.generation == generation - 1 or rng.chance(correction_chance))
      and edit visits.last() is some(last) {
    last = Visit { question: correction.lesson.question, basis: :correction }
  }

  visits
}

// The remarks' sources are for tracing. The successor only gets the words, as a Lesson.
pub data Demonstration { visit: Visit, remarks: List<Remark> }

pub data Generation { heard: List<Demonstration>, robot: Robot }

pub type Lineage { pub readonly plan: Plan, pub readonly generations: List<Generation> }
  where generations.size > 0
  claim every at, generation in @generations { generation.knows_only(@plan.given_to(at)) }
  claim every generation in @generations {
    every demonstration in generation.heard { @plan.accounts_for(demonstration.visit) }
  }
  claim @generations[0].heard.is_empty()
  claim every at in 1..@generations.size {
    @generations[at].overheard(@generations[at - 1].robot)
      and @generations[at].heard.size <= max(@plan.limit(), 0)
  }

  // However the line came about, it's small enough to keep.
  claim (@generations.size - 1) * @plan.limit() <= max_conversations

  // Every robot has a lesson for each pinned question.
  claim @plan.has_sound_pins()
  claim every generation in @generations { are_taught(@plan.pins, generation.robot.lessons) }

  // No lesson comes after the correction, so none can overrule it.
  claim if @plan.correction is some(given) and given.generation < @generations.size {
    @generations[given.generation].robot.lessons.last() == given.lesson
  }

  // The plan alone decides who comes to the desk.
  claim every at in 1..@generations.size {
    @generations[at].heard.map(demonstration => demonstration.visit) == @plan.visits(at)
  }

// The robot's lessons are the conversations that it heard, word for word, and then `given`.
pub spec fn Generation.knows_only(self, given: [Lesson]) -> Bool {
  known = @robot.lessons
  known.size == @heard.size + given.size
    and known[@heard.size..] == given
    and every at, demonstration in @heard {
      known[at].question == demonstration.visit.question
        and says(demonstration.remarks, known[at].reply)
    }
}

// Each reply that it heard is the teacher's own answer.
pub spec fn Generation.overheard(self, teacher: Robot) -> Bool {
  every demonstration in @heard {
    demonstration.remarks == teacher.answer(demonstration.visit.question)
      and every remark in demonstration.remarks {
        remark.is_drawn_from(teacher.lessons, teacher.understand(demonstration.visit.question))
      }
  }
}

pub fn Lineage.new(take plan: Plan) -> Lineage {
  proved require plan.has_sound_pins()
  claim result.plan == old plan and result.generations.size == 1

  first = Generation { heard: [], robot: Robot(plan.given_to(0)) }
  Lineage { plan, generations: [first] }
}

// The two lines' first `count` robots are the very same, and so is all that they heard.
pub spec fn Lineage.shares_robots(self, other: Lineage, count: Int) -> Bool {
  count <= @generations.size
    and count <= other.generations.size
    and every at in 0..count { identical(@generations[at], other.generations[at]) }
}

pub spec fn Lineage.continues(self, earlier: Lineage) -> Bool {
  @plan == earlier.plan and @shares_robots(earlier, earlier.generations.size)
}

// Whether the line would be within the limit under `plan`, with `added` more successors.
pub fn Lineage.has_room(self, plan: Plan, added: Int = 0) -> Bool {
  (i128(@generations.size - 1) + added) * plan.limit() <= max_conversations
}

pub fn Lineage.add_successor(edit self) {
  proved require @has_room(@plan, 1)
  claim @continues(old self) and @generations.size == old @generations.size + 1

  teacher = @generations[@generations.size - 1].robot
  heard = @plan.visits(@generations.size).map(visit => {
    Demonstration { visit, remarks: teacher.answer(visit.question) }
  })

  successor =
    Robot(heard.map(demonstration => demonstration.lesson()) + @plan.given_to(@generations.size))
  prove are_taught(@plan.pins, successor.lessons)
  @generations.push(Generation { heard, robot: successor })
}

// Trains the same number of robots again, from the first, under a new plan.
pub fn Lineage.retrain(edit self, take plan: Plan) {
  proved require @has_room(plan) and plan.has_sound_pins()
  claim @plan == old plan and @generations.size == old @generations.size

  var line = Lineage(plan)
  for _ in 1..@generations.size { line.add_successor() }
  self = line
}

pub fn Lineage.is_correction(self, generation: Size, lesson: Size) -> Bool {
  @plan.correction?.generation == generation
    and lesson == @generations[generation].robot.lessons.size - 1
}

fn Demonstration.lesson(self) -> Lesson {
  proved require words.breaks_show(sentences_of(@remarks))
  claim result.question == @visit.question and says(@remarks, result.reply)

  reply = Reply.of(sentences_of(@remarks)) else panic("a robot that has lessons always replies")
  Lesson(@visit.question, reply)
}
