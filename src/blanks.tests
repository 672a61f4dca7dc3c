import ./helpers { pattern_of, refill }

pub const parcel = "I have a parcel for Dr. Lee. => I will take the parcel to Dr. Lee!"

test "copied words become blanks, unless they're little or fixed" {
  expect pattern_of("Where is the cafe? => The cafe is upstairs.") == "The ___ is upstairs."
  expect pattern_of(parcel) == "I will take the ___ to ___!"
  expect pattern_of(parcel, ["dr"]) == "I will take the ___ to Dr. ___!"
  expect pattern_of("Hello => Good day.") == "Good day."
}

test "a copied name is one blank, even if its title comes earlier in the question too" {
  taught = "Is Dr Lee with Dr Wu? => Dr Wu is out."
  expect pattern_of(taught) == "___ is out."
  expect refill(taught, "Is Al with Bo?") == "Bo is out."
  expect refill(taught, "Is Dr Al with Dr Bo?") == "Dr Bo is out."
}

type Noun = room | key | car | park
type Nouns = List<Noun> where it.size <= 4

fn phrase(nouns: Nouns) -> Text { nouns.map(noun => noun.name).join(" ") }

test "a phrase that's copied whole is one blank, whatever else the question has" (
  before: Nouns,
  copied: Nouns,
  after: Nouns,
) {
  if copied.is_empty() { return }
  question = words.parse("Is {phrase(before)} by {phrase(copied)} or {phrase(after)}?")
  sentence = words.parse("Try the {phrase(copied)} now.")
  found = find(question, sentence, Set())
  expect found.map(blank => blank.said) == [Span { start: 2, end: 2 + copied.size }]
  asked = found[0].asked
  expect words.keys(question[asked.start..asked.end]).join(" ") == phrase(copied)
}
