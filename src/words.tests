fn split(text: Str) -> List<Text> { parse_sentences(text).map(sentence => show(sentence)) }

test "keys ignore capitals, spacing and punctuation, but not symbols" {
  expect keys(parse("  WHERE’S\tthe “Café” ?! ")) == ["where's", "the", "café"]
  expect keys(parse("C++ 👋")) == ["c++", "👋"]
  expect keys(parse("... ?")).is_empty()
}

test "a title doesn't end a sentence" {
  expect split("Hello! Dr. Lee is out. back soon") == ["Hello!", "Dr. Lee is out.", "back soon"]
  expect split(" ").is_empty()
}

test "an unfinished sentence doesn't run into the next" {
  expect show_sentences(parse_sentences("upstairs") + parse_sentences("bye")) == "upstairs. bye"
  expect show_sentences(parse_sentences("At 5 p.m.") + parse_sentences("Bye")) == "At 5 p.m. Bye"
}

test "only the spacing changes when text is taken apart and shown" (text: Text) {
  expect show_sentences(parse_sentences(text)) == unicode.words(text).join(" ")
}
