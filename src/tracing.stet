// Follows a sentence back through the generations, to the lesson of the player's that began it.
import ./lessons { Place }
import ./lineage { Lineage }

// A sentence in the lessons of one generation.
pub data Link { generation: Size, place: Place }

pub spec fn Link.is_in(self, line: Lineage) -> Bool {
  @generation < line.generations.size and @place.is_in(line.generations[@generation].robot.lessons)
}

spec fn is_from_player(line: Lineage, link: Link) -> Bool {
  lesson = line.generations[link.generation].robot.lessons[link.place.lesson]
  line.plan.taught.has(lesson)
    or (line.plan.correction is some(correction) and correction.lesson == lesson)
}

// Returns `start`, then the sentence that its robot's teacher had in mind, and so on back to one
// that the player gave.
pub fn ancestry(line: Lineage, start: Link) -> List<Link> {
  proved require start.is_in(line)
  claim terminates
  claim result.size > 0 and result[0] == start
  claim every at in 1..result.size { parent(line, result[at - 1]) == result[at] }
  claim every link in result { link.is_in(line) }
  claim is_from_player(line, result[result.size - 1])

  var links: List<Link> = [start], link = start
  while parent(line, link) is some(earlier) {
    invariant links.size > 0 and link == links[links.size - 1] and link.is_in(line)
    decreases link.generation

    links.push(earlier)
    link = earlier
  }

  links
}

// Returns none if the sentence came from the player, and not from a demonstration.
pub fn parent(line: Lineage, link: Link) -> Link? {
  claim if link.is_in(line) {
    if result is some(earlier) { earlier.is_in(line) } else { is_from_player(line, link) }
  }

  demonstration = try line.generations[link.generation].heard.get(link.place.lesson)
  Link { generation: link.generation - 1, place: demonstration.remarks[link.place.sentence].source }
}
