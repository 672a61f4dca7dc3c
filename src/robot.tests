import ./helpers { reply_to }

test "a lesson is repeated exactly, whatever the question's capitals and punctuation" {
  expect reply_to("Hello there! => hi - come in.  Sit :)", "HELLO, there") == "hi - come in. Sit :)"
}

test "the later of two conflicting lessons wins" {
  expect reply_to("Open? => Yes.\nOpen? => Yes.\nopen => No.", "Open?") == "No."
}

test "a title's full stop doesn't split the sentence when another word takes its place" {
  expect reply_to("Is the Dr in? => Dr. Lee is out.", "Is the Nurse in?") == "Nurse Lee is out."
}
