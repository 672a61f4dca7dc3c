// The line of robots, each trained by overhearing the one before. Generations count from 0 here,
// and from 1 for the player.
import random
import ./lessons { Lesson, Reply }
import ./robot { Remark, Robot }
import ./visitors { Visit }

// Everything that the player decides. The same plan always gives the same robots.
pub data Plan { taught: List<Lesson> = [], demonstrations: Int? = none, seed: Int = 1 }

// How many conversations each successor overhears. Unless the player chooses, it's three for every
// two lessons, so that about one lesson in five is missed each time, however many there are.
pub fn Plan.limit(self) -> Int { @demonstrations else (3 * @taught.size).ceil_div(2) }

// The remarks' sources are for tracing. The successor only gets the words, as a Lesson.
pub data Demonstration { visit: Visit, remarks: List<Remark> }

pub data Generation { heard: List<Demonstration>, robot: Robot }

pub type Lineage { pub readonly plan: Plan, pub readonly generations: List<Generation> }
  where generations.size > 0

pub fn Lineage.new(take plan: Plan) -> Lineage {
  first = Generation { heard: [], robot: Robot(plan.taught) }
  Lineage { plan, generations: [first] }
}

pub fn Lineage.add_successor(edit self) {
  teacher = @generations[@generations.size - 1].robot

  // Each generation has its own stream, so that its visitors don't depend on what any robot says.
  var rng = random.stream(@plan.seed, @generations.size)
  heard = visitors.draw(@plan.taught, @plan.limit(), edit rng).map(visit => {
    Demonstration { visit, remarks: teacher.answer(visit.question) }
  })

  successor = Robot(heard.map(demonstration => demonstration.lesson()))
  @generations.push(Generation { heard, robot: successor })
}

// Trains the same number of robots again, from the first, under a new plan.
pub fn Lineage.retrained(self, take plan: Plan) -> Lineage {
  var line = Lineage(plan)
  for _ in 1..@generations.size { line.add_successor() }
  line
}

pub fn Demonstration.lesson(self) -> Lesson {
  sentences = @remarks.map(remark => remark.sentence)
  Lesson {
    question: @visit.question,
    reply: Reply.of(sentences) else panic("a robot that has lessons always replies"),
  }
}
