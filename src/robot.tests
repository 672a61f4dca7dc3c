import ./helpers { lessons_in }

fn reply(taught: Str, question: Str) -> Text {
  show(Robot(lessons_in(taught)).answer(words.parse(question)))
}

test "a lesson is repeated exactly, whatever the question's capitals and punctuation" {
  expect reply("Hello there! => hi - come in.  Sit :)", "HELLO, there") == "hi - come in. Sit :)"
}

test "the later of two conflicting lessons wins" {
  expect reply("Open? => Yes.\nOpen? => Yes.\nopen => No.", "Open?") == "No."
}
