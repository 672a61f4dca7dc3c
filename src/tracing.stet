// Follows a sentence back through the generations, to the lesson of the player's that began it.
import ./lessons { Place }
import ./lineage { Lineage }
import ./robot { Remark }
import ./visitors { Basis }
import ./words { Question }

// A sentence in the lessons of one generation.
pub data Link { generation: Size, place: Place }

pub spec fn Link.is_in(self, line: Lineage) -> Bool {
  @generation < line.generations.size and @place.is_in(line.generations[@generation].robot.lessons)
}

// The link is in the first robot's copy of the player's lesson of the same number, or else in the
// correction that this very robot was given.
pub spec fn is_from_player(line: Lineage, link: Link) -> Bool {
  lesson = line.generations[link.generation].robot.lessons[link.place.lesson]
  if link.generation == 0 and link.place.lesson < line.plan.taught.size {
    return line.plan.taught[link.place.lesson] == lesson
  }

  link.place.lesson >= line.generations[link.generation].heard.size
    and line.plan.correction is some(correction)
    and correction.generation == link.generation
    and correction.lesson == lesson
}

// A robot's saying of a sentence. `basis` is none if it was said to the player.
pub data Saying { generation: Size, question: read Question, basis: Basis?, remark: Remark }

// The sentence in its robot's lessons that it came from.
pub fn Saying.source(self) -> Link { Link { generation: @generation, place: @remark.source } }

// That robot does give that remark in answer to that question, and got it from where it says.
pub spec fn Saying.is_true(self, line: Lineage) -> Bool {
  if @generation >= line.generations.size { return false }
  bot = line.generations[@generation].robot
  bot.answer(@question).has(@remark)
    and @remark.is_drawn_from(bot.lessons, bot.understand(@question))
}

// The sentence at `link` is this saying, which the next robot overheard and learned word for word.
pub spec fn Saying.was_heard_at(self, line: Lineage, link: Link) -> Bool {
  if not link.is_in(line) or link.generation != @generation + 1 { return false }
  listener = line.generations[link.generation]
  demonstration = listener.heard.get(link.place.lesson) else return false
  learned = listener.robot.lessons[link.place.lesson]
  demonstration.visit.question == @question
    and @basis == demonstration.visit.basis
    and demonstration.remarks.get(link.place.sentence) == @remark
    and learned.question == @question
    and learned.reply[link.place.sentence] == @remark.sentence
}

// Returns the sayings that led up to `last`, a generation at a time, and then `last` itself.
pub fn sayings(line: Lineage, last: Saying) -> List<Saying> {
  proved require last.is_true(line)
  claim result.size > 0 and result[result.size - 1] == last
  claim every saying in result { saying.is_true(line) }
  claim every at in 1..result.size { result[at - 1].was_heard_at(line, result[at].source()) }
  claim result[0].source().is_in(line) and is_from_player(line, result[0].source())

  links = ancestry(line, last.source())
  var found = List<Saying>()
  for at in reverse 0..links.size - 1 {
    invariant found.size == links.size - 1 - at
    invariant every done, saying in found {
      saying.is_true(line)
        and saying.source() == links[links.size - 1 - done]
        and saying.was_heard_at(line, links[links.size - 2 - done])
    }

    found.push(overheard_at(line, links[at]))
  }

  found.push(last)
  found
}

fn overheard_at(line: Lineage, link: Link) -> Saying {
  proved require link.is_in(line) and parent(line, link) is not none
  claim result.is_true(line) and result.was_heard_at(line, link)
  claim parent(line, link) == result.source()

  demonstration = line.generations[link.generation].heard[link.place.lesson]
  Saying {
    generation: link.generation - 1,
    question: demonstration.visit.question,
    basis: demonstration.visit.basis,
    remark: demonstration.remarks[link.place.sentence],
  }
}

// Returns `start`, then the sentence that its robot's teacher had in mind, and so on back to one
// that the player gave.
pub fn ancestry(line: Lineage, start: Link) -> List<Link> {
  proved require start.is_in(line)
  claim terminates
  claim result.size > 0 and result[0] == start
  claim every at in 1..result.size { parent(line, result[at - 1]) == result[at] }
  claim every link in result { link.is_in(line) }
  claim is_from_player(line, result[result.size - 1])

  var links: List<Link> = [start], link = start
  while parent(line, link) is some(earlier) {
    invariant links.size > 0 and link == links[links.size - 1] and link.is_in(line)
    decreases link.generation

    links.push(earlier)
    link = earlier
  }

  links
}

// Returns none if the sentence came from the player, and not from a demonstration.
pub fn parent(line: Lineage, link: Link) -> Link? {
  claim if link.is_in(line) {
    if result is some(earlier) { earlier.is_in(line) } else { is_from_player(line, link) }
  }

  demonstration = try line.generations[link.generation].heard.get(link.place.lesson)
  Link { generation: link.generation - 1, place: demonstration.remarks[link.place.sentence].source }
}
