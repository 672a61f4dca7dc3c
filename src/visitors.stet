// The visitors whom a robot answers while its successor listens. They only use the player's words.
import random { Rng }
import ./blanks
import ./grafting
import ./lessons { Lesson }
import ./names
import ./spans { Graft, Span }
import ./words { Question, Word, occurs_in }

pub data Visit { question: Question, basis: Basis }

// Which of the player's lessons a question was made from.
pub type Basis =
  | repeated(Size)
  | swapped(Size, Size)  // The first one's question, with a blank filled from the second one's.
  | joined(Size, Size)   // One question, and then the other.
  | correction

// The question has only the words of the lessons that its basis names, and is no longer than they
// are.
pub spec fn Visit.is_drawn_from(self, taught: [Lesson]) -> Bool {
  match @basis {
    :repeated(lesson) => lesson < taught.size and @question == taught[lesson].question
    :swapped(first, second) | :joined(first, second) => first < taught.size
      and second < taught.size
      and @question.size <= taught[first].question.size + taught[second].question.size
      and every word in @question {
        occurs_in(word, taught[first].question) or occurs_in(word, taught[second].question)
      }
    :correction => false
  }
}

// Words in one of the player's questions that its reply copies.
data Subject { lesson: Size, span: Span, kind: Kind }
type Kind = name | thing | other

// Visitors try a swap this often, and otherwise a join this often.
const swap_chance = 0.5
const join_chance = 0.25

pub fn draw(taught: [Lesson], count: Int, edit rng: Rng) -> List<Visit> {
  claim result.size == if taught.is_empty() { 0 } else { max(count, 0) }
  claim every visit in result { visit.is_drawn_from(taught) }

  var visits = List<Visit>()
  if taught.is_empty() { return visits }

  all_subjects = subjects(taught)
  for _ in 0..count { visits.push(draw_one(taught, all_subjects, edit rng)) }
  visits
}

fn draw_one(taught: [Lesson], all_subjects: [Subject], edit rng: Rng) -> Visit {
  claim result.is_drawn_from(taught)

  lesson = rng.below(taught.size)
  if rng.chance(swap_chance)
      and swap_subject(taught, lesson, all_subjects, edit rng) is some(visit) {
    return visit
  }

  other = rng.below(taught.size)
  if other != lesson and rng.chance(join_chance) {
    second = taught[other].question
    question = finished(taught[lesson].question, second[0]) + second
    return Visit { question, basis: :joined(lesson, other) }
  }

  Visit { question: taught[lesson].question, basis: :repeated(lesson) }
}

// Adds a question mark if there's nothing to keep this question's words apart from the next one's.
fn finished(take question: Question, next: Word) -> Question {
  claim every word in result { occurs_in(word, old question) }
  claim result.size == old question.size

  if edit question.last() is some(last) and not last.ends_phrase_before(next) {
    last = last.punctuated(last.opening, "{last.closing}?")
  }

  question
}

// Only swaps like for like, such as a name for a name.
fn swap_subject(taught: [Lesson], lesson: Size, all_subjects: [Subject], edit rng: Rng) -> Visit? {
  claim if result is some(visit) { visit.is_drawn_from(taught) }

  own = try rng.choice(all_subjects.filter(subject => subject.lesson == lesson))
  donor = try rng.choice(
    all_subjects.filter(subject => subject.lesson != lesson and subject.kind == own.kind)
  )

  graft = Graft { into: own.span, from: donor.span }
  question = grafting.swap_one(taught[lesson].question, taught[donor.lesson].question, graft)
  Visit { question, basis: :swapped(lesson, donor.lesson) }
}

fn subjects(taught: [Lesson]) -> List<Subject> {
  var found = List<Subject>()
  for at, lesson in taught {
    for blank in lesson.reply.flat_map(sentence => blanks.find(lesson.question, sentence, Set())) {
      found.push(Subject {
        lesson: at,
        span: blank.asked,
        kind: kind_of(lesson.question, blank.asked),
      })
    }
  }

  found
}

fn kind_of(question: Question, span: Span) -> Kind {
  if names.is_written_as_name(question, span.start) { return :name }
  if span.start > 0 and question[span.start - 1].is_determiner() { :thing } else { :other }
}
