// The visitors whom a robot answers while its successor listens. They only use the player's words.
import random { Rng }
import ./blanks { Span }
import ./lessons { Lesson }
import ./words { Question }

pub data Visit { question: Question, basis: Basis }

// Which of the player's lessons a question was made from.
pub type Basis =
  | repeated(Size)
  | swapped(Size, Size)  // The first one's question, with a blank filled from the second one's.
  | joined(Size, Size)   // One question, and then the other.

// Words in one of the player's questions that its reply copies.
data Subject { lesson: Size, span: Span, is_name: Bool }

// Visitors try a swap this often, and otherwise a join this often.
const swap_chance = 0.5
const join_chance = 0.25

pub fn draw(taught: [Lesson], count: Int, edit rng: Rng) -> List<Visit> {
  var visits = List<Visit>()
  if taught.is_empty() { return visits }

  all_subjects = subjects(taught)
  for _ in 0..count { visits.push(draw_one(taught, all_subjects, edit rng)) }
  visits
}

fn draw_one(taught: [Lesson], all_subjects: [Subject], edit rng: Rng) -> Visit {
  lesson = rng.below(taught.size)
  if rng.chance(swap_chance)
      and swap_subject(taught, lesson, all_subjects, edit rng) is some(visit) {
    return visit
  }

  other = rng.below(taught.size)
  if other != lesson and rng.chance(join_chance) {
    question = taught[lesson].question + taught[other].question
    return Visit { question, basis: :joined(lesson, other) }
  }

  Visit { question: taught[lesson].question, basis: :repeated(lesson) }
}

// Swaps a name for a name, or a thing for a thing.
fn swap_subject(taught: [Lesson], lesson: Size, all_subjects: [Subject], edit rng: Rng) -> Visit? {
  own = try rng.choice(all_subjects.filter(subject => subject.lesson == lesson))
  donor = try rng.choice(
    all_subjects.filter(subject => subject.lesson != lesson and subject.is_name == own.is_name)
  )

  original = taught[lesson].question
  var question = copy original[..own.span.start]
  question.extend(blanks.transplant(taught[donor.lesson].question, donor.span, original, own.span))
  question.extend(original[own.span.end..])
  Visit { question, basis: :swapped(lesson, donor.lesson) }
}

fn subjects(taught: [Lesson]) -> List<Subject> {
  var found = List<Subject>()
  for at, lesson in taught {
    for blank in lesson.reply.flat_map(sentence => blanks.find(lesson.question, sentence, Set())) {
      is_name = blanks.is_name(lesson.question, blank.asked)
      found.push(Subject { lesson: at, span: blank.asked, is_name })
    }
  }

  found
}
