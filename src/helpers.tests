// Helpers that the tests share.
import ./lessons { Lesson }

// Reads a lesson from each line, as in "Hello => Good day."
pub fn lessons_in(text: Str) -> List<Lesson> {
  text.lines().map(line => {
    (question, some(reply)) = line.cut_text("=>") else panic("no arrow in {line}")
    lessons.parse(question, reply) else panic("not a lesson: {line}")
  })
}
