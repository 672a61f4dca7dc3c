import ./helpers { filled_for, refill }

// ## Capitals and punctuation

test "capitals suit the new position" {
  expect refill("Any tea? => Tea is free.", "Any éclairs?") == "Éclairs is free."
  expect refill("Tea, please => Here is your tea.", "Soup, please") == "Here is your soup."
  expect refill("Tea, please => Here is your tea.", "ATM, please") == "Here is your ATM."
}

test "a word isn't given a capital that would make it another word" {
  expect refill("Any tea? => Tea is free.", "Any ılık?") == "ılık is free."
}

test "a blank's own mark doesn't become a sign of the word that fills it" {
  expect refill("Is lift in? => Use the -lift.", "Is 1 in?") == "Use the 1."
  expect refill("Is 5 in? => Dial 5#.", "Is Java in?") == "Dial Java."
  expect refill("Is 5 in? => Dial 5#.", "Is 6 in?") == "Dial 6#."
}

// ## Room

test "a blank in a long sentence takes the last words that there's room for" {
  question = "Any big red hat?"  // The sentence may grow to 4 + 20 words.
  for (padding, filler) in [(20, "big red hat"), (21, "red hat"), (22, "hat"), (40, "hat")] {
    rest = " so".repeat(padding)
    expect refill("Any tea? => No tea{rest}", question) == "No {filler}{rest}"
  }
}

test "a subject that's cut short at its punctuation still reads back" {
  filled = filled_for("Any tea? => No (tea){" so".repeat(21)}", "Any fish & chips?")
  expect words.show(filled).starts_with("No (chips) so")
  expect words.parse(words.show(filled)) == filled
}
