// Generated games, against a model that keeps a plain list of their lessons.
import ./commands
import ./helpers { Exchanges, Tokens, last_output, plain_words, printed_reply, spoken }
import ./moves { Move, Typable, TypedLesson }
import ./session { Session, line_of }

data Chatter { tokens: Tokens }

Chatter is Typable {
  fn typed(self) -> Text { spoken(@tokens) }
}

type Small = Int where 0 <= it <= 4
type AnyMove = Move<Chatter, Chatter, Small>
type AnyMoves = List<AnyMove> where it.size <= 12

// Few generated moves are lessons, so each game starts with some.
fn teaching(exchanges: Exchanges) -> List<AnyMove> {
  exchanges.map(
    ((question, reply)) => :teach(Chatter { tokens: question }, Chatter { tokens: reply })
  )
}

test "after any moves, each sentence of a reply is traced to the player" (
  first: Exchanges,
  moves: AnyMoves,
) {
  script = (teaching(first) + moves).map(move => move.typed()) + ["Where is the goose?", "/why"]
  lines = last_output(script.join("\n")).lines()
  expect (lines.size == 2) == lines[1].ends_with("blinks at you.")
  for at, line in lines {
    if line.starts_with("Where ") { expect lines[at + 1].starts_with("  Your ") }
  }
}

fn typed_lesson(question: Tokens, reply: Tokens) -> TypedLesson? {
  if plain_words(spoken(question)).is_empty() or reply.is_empty() { return none }
  TypedLesson { question: spoken(question), reply: spoken(reply) }
}

// The claims start from a parsed command and end at a list of words. This goes from typed lines to
// printed ones.
test "a typed game keeps the rules that a plain list of its lessons calls for" (
  first: Exchanges,
  moves: AnyMoves,
) {
  var game = Session(), robots = 1, current = 1, typed = Set.of(plain_words("Where goose?"))
  var taught = List<TypedLesson>(), correction: (Int, TypedLesson)? = none
  opening = teaching([([:place], [:cafe, :time])]) + [:train(1)] + teaching(first)
  for move in opening + moves {
    if move is :samples | :correct_last(_) { continue }  // The model has neither.
    before = line_of(game)
    _ = game.run(commands.parse(move.typed())) catch _ { [] }

    var unchanged = robots
    match move {
      :teach(question, reply) => if typed_lesson(question.tokens, reply.tokens) is some(lesson) {
        taught.push(lesson)
        typed.extend(plain_words("{lesson.question} {lesson.reply}"))
        unchanged = 0
      }
      :correct(question, reply) => if correction is none
          and typed_lesson(question.tokens, reply.tokens) is some(lesson) {
        correction = (current, lesson)
        typed.extend(plain_words("{lesson.question} {lesson.reply}"))
        unchanged = current - 1
      }
      :uncorrect => if correction.take() is some((robot, _)) { unchanged = robot - 1 }
      :forget(number) => if 1 <= number <= taught.size {
        _ = taught.remove(number - 1)
        unchanged = 0
      }
      :train(count) => if not taught.is_empty() { robots += count }
      :talk(number) => if 1 <= number <= robots { current = number }
      :demos(_) | :pin(_) | :unpin(_) | :reroll => unchanged = 1
      else => {}
    }

    if robots > before.generations.size { current = robots }
    expect line_of(game).generations.size == robots
    expect line_of(game).generations[..unchanged] == before.generations[..unchanged]

    var first_robots = copy taught
    if correction is some((robot, lesson)) {
      expect printed_reply(game, robot, lesson.question) == "Robot {robot}: {lesson.reply}"
      if robot == 1 { first_robots.push(lesson) }
    }

    for lesson in first_robots {
      winner = first_robots.last_where(other => {
        plain_words(other.question) == plain_words(lesson.question)
      }) else panic("a lesson matches itself")

      expect printed_reply(game, 1, lesson.question.upper_ascii()) == "Robot 1: {winner.reply}"
    }

    if printed_reply(game, robots, "Where goose?").cut(':').1 is some(said) {
      expect typed.has_all(Set.of(plain_words(said)))
    }
  }
}
