import ./helpers { Exchanges, Tokens, lessons_from, reply_to, spoken, trained }
import ./lineage { Plan }
import ./robot { Robot }
import ./samples

const desk = """
  Where is the cafe? => The cafe is upstairs.
  Where is the gym? => The gym is upstairs. Mind the goose.
  Where is the pool? => The pool is upstairs.
  When do you close? => We close at six.
  """

test "a new question gets the rule that its words call for" {
  expect reply_to(desk, "Where are the lifts?") == "The lifts is upstairs."
  expect reply_to(desk, "When do you open?") == "We open at six."
}

test "a rare courtesy is only said to a question that's like its own" {
  expect reply_to(desk, "Where's the gym?") == "The gym is upstairs. Mind the goose."
  expect reply_to(desk, "Where is the spa?") == "The spa is upstairs."
}

test "a robot that recognizes nothing uses its commonest rule" {
  expect reply_to(desk, "Fire!") == "The fire is upstairs."
}

// A slow model of choosing a lesson, which looks through every lesson, rule and example.
fn plain_choice(bot: Robot, question: Question) -> Size? {
  if bot.lessons.find_last_where(lesson => lesson.is_about(question)) is some(at) { return at }

  keys = Set.of(words.keys(question))
  rule = try bot.rules.max_by(each_rule => {
    weights = keys.filter_map(key => each_rule.cues.get(key)).sorted_by(weight => -weight)
    (weights.sum(), each_rule.examples.size)
  })

  closest = try rule.examples.max_by(example => {
    heard = rule.examples.count(other => other.patterns() == example.patterns())
    (example.keys.intersection(keys).size, heard, example.lesson)
  })

  closest.lesson
}

fn expect_plain_choices(plan: Plan, asked: Question) {
  line = trained(plan, 2)
  for generation in line.generations {
    bot = generation.robot
    for question in [asked] + plan.visits(3).map(visit => visit.question) {
      main = bot.answer(question).first_where(remark => remark.reason is not :habit(_))
      expect main?.source.lesson == plain_choice(bot, bot.understand(question).meant)
    }
  }
}

test "a robot answers from the lesson that a slow model chooses" (
  exchanges: Exchanges,
  asked: Tokens,
  seed: Int,
) {
  expect_plain_choices(Plan { taught: lessons_from(exchanges), seed }, words.parse(spoken(asked)))
}

test "so does a robot that has overheard many conversations" {
  plan = Plan { taught: samples.all(), demonstrations: each(15, 60), seed: each(0..10) }
  expect_plain_choices(plan, words.parse("Is my pen in the cafe?"))
}
