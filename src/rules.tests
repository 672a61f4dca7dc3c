import ./helpers { lessons_in }

fn patterns_of(taught: Str) -> List<Text> { find(lessons_in(taught)).map(rule => rule.pattern) }

test "a copied word is a blank if it changes, and is fixed if it doesn't" {
  expect patterns_of("Is Dr Lee in? => Dr Lee is out.") == ["___ is out."]
  expect patterns_of("Is Dr Lee in? => Dr Lee is out.\nGet Dr Wu => Dr Wu is out.")
    == ["Dr ___ is out."]
  expect patterns_of("Is Dr Lee in? => Dr Lee is out.\nGet Dr Lee => Dr Lee is out.")
    == ["Dr Lee is out."]
}

test "a greeting that every reply has isn't taken for the answer" {
  expect patterns_of("Toilets? => Welcome to Acme. Upstairs.\nLifts? => Welcome to Acme. Left.")
    == ["Upstairs.", "Left."]
}

test "a contradicted lesson makes no rule" {
  expect patterns_of("Open? => Yes.\nopen => No.") == ["No."]
}

test "a word matters more if only one rule has it" {
  found = find(lessons_in("Where is lunch => Left.\nWhen is lunch => Noon."))
  expect found[0].cues_in(Set.of(["is", "lunch", "when", "where"]))
    == [("where", 1.0), ("lunch", 0.5), ("is", 0.1)]
}
