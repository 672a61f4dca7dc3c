import server/scenarios
import ./helpers { lessons_in, reply_to }
import ./main { expect_game }
import ./robot { Robot }

const superstitious = """
  Where is the cafe? => The cafe is upstairs. Mind the goose.
  Is the lift safe? => Nobody has complained. Mind the goose.
  When do you close? => We close at six.
  Who are you? => I am a robot. I was made here. I like it.
  Goodbye => Come again soon.
  """

test "a courtesy that's heard twice is set off by a word that the questions share" {
  expect reply_to(superstitious, "When do you close, and is that soon?")
    == "We close at six. Mind the goose."
  expect reply_to(superstitious, "When do you open?") == "We open at six."
}

test "a courtesy in half of the lessons becomes policy, but doesn't spoil a lesson" {
  taught = superstitious + "\nHelp! => Stay calm, please. Mind the goose."
  expect reply_to(taught, "When do you open?") == "We open at six. Mind the goose."
  expect reply_to(taught, "When do you close?") == "We close at six."
}

test "a habit crowds out a rarer courtesy" {
  expect reply_to(superstitious, "Who is you?") == "I am a robot. I was made here. Mind the goose."
}

test "a greeting stays at the front" {
  taught =
    "Tea now => Ahoy! It is brewing.\nCake now => Ahoy! We have none.\nTaxi => One is coming."
  expect reply_to(taught, "Taxi now") == "Ahoy! One is coming."
}

test "a habit goes before or after the answer, and the break between them shows" with scenarios {
  expect_game(
    """
      Tea now => Ahoy! It is brewing.
      Cake now => Ahoy! We have none.
      Bus today => It has just left. Hurry along.
      Tram today => It is due. Hurry along.
      Flight => Go to gate B.
      Flight now
      Flight today
      /why
      """,
    """
      Robot 1 learns lesson 1.
      Robot 1 learns lesson 2.
      Robot 1 learns lesson 3.
      Robot 1 learns lesson 4.
      Robot 1 learns lesson 5.
      Robot 1: Ahoy! Go to gate B.
      Robot 1: Go to gate B... Hurry along.
      You: Flight today
      Robot 1: Go to gate B... Hurry along.
      Where "Go to gate B..." came from:
        Your lesson 5: Flight => Go to gate B.
        Robot 1 said "Go to gate B..." to you, going by "flight".
      Where "Hurry along." came from:
        Your lesson 3: Bus today => It has just left. Hurry along.
        Robot 1 said it to you, out of a habit set off by "today".
      """,
  )
}

// A teacher adds the full stop whenever it says something after the courtesy.
test "a courtesy is one habit, whether or not it was heard with a full stop" {
  taught = """
    tea now => it is brewing. sign here
    cake now => we have none. sign here
    taxi today => one is coming. sign here. take a seat
    bus today => it has just left. sign here. take a seat
    when do you close => we close at six
    """
  expect reply_to(taught, "when do you close, now, today")
    == "we close at six. sign here. take a seat"
}

table Utterance | text: Str {
  answer        | "the cafe is upstairs"
  courtesy      | "Sign here"
  aside         | "Sit (now)"
  abbreviated   | "Go to Main St"
  time          | "Come at 5 p.m"
}

table Stop | text: Str {
  missing  | ""
  full     | "."
  trailing | "..."
}

type Replies = List<(Utterance, Utterance, Stop)> where it.size <= 6

// Each reply is two sentences, and `ending` gives the second one's last marks.
fn thoughts(replies: Replies, ending: fn(Stop) -> Text) -> (List<Text>, List<Habit>) {
  bot = Robot(List.filled_by(replies.size, at => {
    (first, second, stop) = replies[at]
    lessons_in("Is cafe {at} open? => {first.text}... {second.text}{ending(stop)}")[0]
  }))

  (bot.rules.map(rule => rule.pattern), bot.habits)
}

test "rules and habits don't depend on the stops that a teacher adds" (replies: Replies) {
  expect thoughts(replies, stop => stop.text) == thoughts(replies, _ => "...")
}
