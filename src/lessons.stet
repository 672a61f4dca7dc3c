// A lesson is a question and a reply. It's all that ever passes into a robot.
import ./words { Question, Sentence, Word, occurs_in }

pub type Reply = List<Sentence> where it.size > 0

pub type Lesson { pub readonly question: Question, pub readonly reply: Reply }
  // A lesson holds nothing that its words don't show.
  claim words.breaks_show(@reply)

pub fn Lesson.new(take question: Question, take reply: Reply) -> Lesson {
  proved require words.breaks_show(reply)

  Lesson { question, reply }
}

pub const arrow = "=>"

// The position of one sentence in a robot's lessons.
pub data Place { lesson: Size, sentence: Size }

pub spec fn Place.is_in(self, known: [Lesson]) -> Bool {
  @lesson < known.size and @sentence < known[@lesson].reply.size
}

// Returns none unless the question has a word and the reply isn't blank. The question can't have an
// arrow either, or the printed lesson would read as another one.
pub fn answering(question: Question, reply: Str) -> Lesson? {
  if words.keys(question).is_empty() or words.show(question).contains(arrow) { return none }
  Lesson { question, reply: try Reply.of(words.parse_sentences(reply)) }
}

pub fn parse(question: Str, reply: Str) -> Lesson? { answering(words.parse(question), reply) }

pub fn Lesson.is_about(self, question: Question) -> Bool {
  words.keys(@question) == words.keys(question)
}

// The position of the last lesson for each question, by the question's keys.
pub fn last_asked(lessons: [Lesson]) -> Map<List<Text>, Size> {
  claim has_last_asked(result, lessons)

  var found = Map<List<Text>, Size>()
  for at, lesson in lessons { found[words.keys(lesson.question)] = at }
  found
}

pub spec fn has_last_asked(positions: Map<List<Text>, Size>, lessons: [Lesson]) -> Bool {
  (every keys, at in positions {
    at < lessons.size and words.keys(lessons[at].question) == keys
  })
    and every at, lesson in lessons {
      positions.get(words.keys(lesson.question)) is some(last) and at <= last
    }
}

// The positions of the lessons that aren't overruled: each has the last reply to its question.
pub fn standing(lessons: [Lesson]) -> List<Size> {
  last_positions = last_asked(lessons)
  var found = List<Size>()
  for at, lesson in lessons {
    last = last_positions.get(words.keys(lesson.question)) else panic("every question is listed")
    if last == at or lessons[last].reply == lesson.reply { found.push(at) }
  }

  found
}

// The position of the last lesson for each question, in order.
pub fn latest(lessons: [Lesson]) -> List<Size> { last_asked(lessons).values().sorted() }

pub spec fn Lesson.has_word(self, word: Word) -> Bool {
  occurs_in(word, @question) or any sentence in @reply { occurs_in(word, sentence) }
}

pub fn Lesson.text(self) -> Text {
  "{words.show(@question)} {arrow} {words.show_sentences(@reply)}"
}
