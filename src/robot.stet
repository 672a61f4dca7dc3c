// One robot. It's made from a list of lessons and nothing else, and never changes afterward.
import ./blanks
import ./lessons { Lesson, Place }
import ./rules { Example, Rule }
import ./words { Question, Sentence }

pub type Robot { pub readonly lessons: List<Lesson>, pub readonly rules: List<Rule> }

// One sentence of a reply, the sentence in the robot's lessons that it came from, and why it's
// said.
pub data Remark { sentence: Sentence, source: Place, reason: Reason }

pub type Reason =
  | recited           // The question is one of its lessons.
  | cued(List<Text>)  // These words called for the rule.
  | guessed           // No word rang a bell.
  | came_along        // It's a courtesy in the lesson that the robot imitated.

pub fn Robot.new(take lessons: List<Lesson>) -> Robot {
  found = rules.find(lessons)
  Robot { lessons, rules: found }
}

// Only a robot with no lessons says nothing.
pub fn Robot.answer(self, question: Question) -> List<Remark> {
  // The last lesson wins a conflict, so that a later lesson can correct an earlier one.
  at = @lessons.find_last_where(lesson => lesson.is_about(question))
    else return @improvise(question)

  @recite(at)
}

fn Robot.recite(self, lesson: Size) -> List<Remark> {
  var remarks = List<Remark>()
  for at, sentence in @lessons[lesson].reply {
    remarks.push(Remark { sentence, source: Place { lesson, sentence: at }, reason: :recited })
  }

  remarks
}

fn Robot.improvise(self, question: Question) -> List<Remark> {
  best = rules.best_match(@rules, question) else return []
  main_reason: Reason = if best.cues.is_empty() { :guessed } else { :cued(best.cues) }
  List.filled_by(best.example.templates.size, at => {
    @adapt(
      best.example,
      at,
      question,
      if at == best.example.main { main_reason } else { :came_along },
    )
  })
}

fn Robot.adapt(self, example: Example, at: Size, question: Question, reason: Reason) -> Remark {
  lesson = @lessons[example.lesson]
  Remark {
    sentence: blanks.fill(
      lesson.reply[at],
      example.templates[at].blanks,
      lesson.question,
      question,
    ),
    source: Place { lesson: example.lesson, sentence: at },
    reason,
  }
}

pub fn show(remarks: [Remark]) -> Text {
  words.show_sentences(remarks.map(remark => remark.sentence))
}
