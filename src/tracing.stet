// Follows a sentence back through the generations, to the lesson of the player's that began it.
import ./lessons { Place }
import ./lineage { Lineage }

// A sentence in the lessons of one generation.
pub data Link { generation: Size, place: Place }

// Returns `start`, then the sentence that its robot's teacher had in mind, and so on back to one
// that the player gave.
pub fn ancestry(line: Lineage, start: Link) -> List<Link> {
  var links: List<Link> = [start], link = start
  while parent(line, link) is some(earlier) {
    links.push(earlier)
    link = earlier
  }

  links
}

// Returns none if the sentence came from the player, and not from a demonstration.
pub fn parent(line: Lineage, link: Link) -> Link? {
  demonstration = try line.generations[link.generation].heard.get(link.place.lesson)
  Link { generation: link.generation - 1, place: demonstration.remarks[link.place.sentence].source }
}
