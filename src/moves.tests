// The lines that a player can type, for the tests that generate whole games.
import ./helpers { plain_words }

// Generated words for a question or a reply.
pub trait Typable { typed(self) -> Text }

// Each kind of game has its own questions, replies and numbers.
pub type Move<Q, R, N> =
  | teach(Q, R)
  | correct(Q, R)
  | uncorrect
  | forget(N)
  | pin(N)
  | unpin(N)
  | demos(N)
  | talk(N)
  | reroll
  | say(Q)
  | ask_all(Q)
  | correct_last(R)
  | samples
  | train(N)
  | why(N)
  | inspect(N)
  | show(Report)

pub type Report = lessons | mind | history | why | scores

pub fn Move.typed<Q: Typable, R: Typable, N: Shown>(self) -> Text {
  match self {
    :teach(question, reply) => "{question.typed()} => {reply.typed()}"
    :correct(question, reply) => "/correct {question.typed()} => {reply.typed()}"
    :uncorrect => "/uncorrect"
    :forget(number) => "/forget {number}"
    :pin(number) => "/pin {number}"
    :unpin(number) => "/unpin {number}"
    :demos(count) => "/demos {count}"
    :talk(number) => "/talk {number}"
    :reroll => "/reroll"
    :say(question) => question.typed()
    :ask_all(question) => "/all {question.typed()}"
    :correct_last(reply) => "/correct {reply.typed()}"
    :samples => "/samples"
    :train(count) => "/train {count}"
    :why(number) => "/why {number}"
    :inspect(number) => "/inspect {number}"
    :show(report) => "/{report.name}"
  }
}

// A lesson as a model keeps it, without the game's own parsing.
pub data TypedLesson { question: Text, reply: Text }

pub fn TypedLesson.topic(self) -> List<Text> { plain_words(@question) }
