import ./helpers { lessons_in }

fn questions(taught: Str) -> Set<Text> {
  var rng = random.new(1)
  Set.of(draw(lessons_in(taught), 500, edit rng).map(visit => words.show(visit.question)))
}

test "visitors repeat questions, swap their subjects and run them together" {
  expect questions("Any tea? => No tea.\nI lost a hat. => Poor hat.") == Set.of([
    "Any tea?",
    "I lost a hat.",
    "Any hat?",
    "I lost a tea.",
    "Any tea? I lost a hat.",
    "I lost a hat. Any tea?",
  ])
}

test "a thing isn't swapped with a name or a verb" {
  expect not questions("Any tea? => No tea.\nDo you close? => We close.").has("Any close?")
  expect not questions("Any tea? => No tea.\nIs Sam in? => Sam is out.").has("Any Sam?")
}

test "with one lesson there's one question, and with none there are no visitors" {
  expect questions("Any tea? => No tea.") == Set.of(["Any tea?"])
  expect questions("").is_empty()
}

test "joined questions don't run together" {
  expect questions("hello => hi\nthanks => not at all").has("hello? thanks")
}

test "a question that ends in a letter isn't joined to the next as an initial" {
  expect questions("Find Mr X. => No.\nThanks => Not at all.").has("Find Mr X.? Thanks")
}
