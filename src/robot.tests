import ./helpers { lessons_in }

fn reply(taught: Str, question: Str) -> Text {
  show(Robot(lessons_in(taught)).answer(words.parse(question)))
}

test "a lesson is repeated exactly, whatever the question's capitals and punctuation" {
  expect reply("Hello there! => hi - come in.  Sit :)", "HELLO, there") == "hi - come in. Sit :)"
}

test "the later of two conflicting lessons wins" {
  expect reply("Open? => Yes.\nOpen? => Yes.\nopen => No.", "Open?") == "No."
}

const desk = """
  Where is the cafe? => The cafe is upstairs.
  Where is the gym? => The gym is upstairs. Mind the goose.
  Where is the pool? => The pool is upstairs.
  When do you close? => We close at six.
  """

test "a new question gets the rule that its words call for" {
  expect reply(desk, "Where are the lifts?") == "The lifts is upstairs."
  expect reply(desk, "When do you open?") == "We open at six."
}

test "a rare courtesy is only said to a question that's like its own" {
  expect reply(desk, "Where's the gym?") == "The gym is upstairs. Mind the goose."
  expect reply(desk, "Where is the spa?") == "The spa is upstairs."
}

test "a robot that recognizes nothing uses its commonest rule" {
  expect reply(desk, "Fire!") == "The fire is upstairs."
}
