// One robot. It's made from a list of lessons and nothing else, and never changes afterward.
import ./lessons { Lesson, Place }
import ./words { Question, Sentence }

pub type Robot { pub readonly lessons: List<Lesson> }

// One sentence of a reply, and the sentence in the robot's lessons that it came from.
pub data Remark { sentence: Sentence, source: Place }

pub fn Robot.new(take lessons: List<Lesson>) -> Robot { Robot { lessons } }

pub fn Robot.answer(self, question: Question) -> List<Remark> {
  // The last lesson wins a conflict, so that a later lesson can correct an earlier one.
  at = @lessons.find_last_where(lesson => lesson.is_about(question)) else return []
  @recite(at)
}

fn Robot.recite(self, lesson: Size) -> List<Remark> {
  var remarks = List<Remark>()
  for at, sentence in @lessons[lesson].reply {
    remarks.push(Remark { sentence, source: Place { lesson, sentence: at } })
  }

  remarks
}

pub fn show(remarks: [Remark]) -> Text {
  words.show_sentences(remarks.map(remark => remark.sentence))
}
