import ./helpers { pattern_of, refill }

pub const parcel = "I have a parcel for Dr. Lee. => I will take the parcel to Dr. Lee!"

test "copied words become blanks, unless they're little or fixed" {
  expect pattern_of("Where is the cafe? => The cafe is upstairs.") == "The ___ is upstairs."
  expect pattern_of(parcel) == "I will take the ___ to ___!"
  expect pattern_of(parcel, ["dr"]) == "I will take the ___ to Dr. ___!"
  expect pattern_of("Hello => Good day.") == "Good day."
}

test "a copied name is one blank, even if its title comes earlier in the question too" {
  taught = "Is Dr Lee with Dr Wu? => Dr Wu is out."
  expect pattern_of(taught) == "___ is out."
  expect refill(taught, "Is Al with Bo?") == "Bo is out."
  expect refill(taught, "Is Dr Al with Dr Bo?") == "Dr Bo is out."
}

type Noun = room | key | car | park
type Nouns = List<Noun> where it.size <= 4

fn phrase(nouns: Nouns) -> Text { nouns.map(noun => noun.name).join(" ") }

test "a phrase that's copied whole is one blank, whatever else the question has" (
  before: Nouns,
  copied: Nouns,
  after: Nouns,
) {
  if copied.is_empty() { return }
  question = words.parse("Is {phrase(before)} by {phrase(copied)} or {phrase(after)}?")
  sentence = words.parse("Try the {phrase(copied)} now.")
  found = find(question, sentence, Set())
  expect found.map(blank => blank.said) == [Span { start: 2, end: 2 + copied.size }]
  asked = found[0].asked
  expect words.keys(question[asked.start..asked.end]).join(" ") == phrase(copied)
}

test "A, May and Will are names only with a capital, inside a sentence that isn't shouted" {
  expect pattern_of("Is Will in? => Will will call.") == "___ will call."
  expect pattern_of("Is will in? => Will is out.") == "Will is out."
  expect pattern_of("Is Will in? => He will call.") == "He will call."
  expect pattern_of("IS WILL IN? => Will is out.") == "Will is out."
  expect pattern_of("Is It in? => It is out.") == "It is out."
  for start in ["", "Hello. ", "- "] {
    expect pattern_of("{start}May I? => May I help?") == "May I help?"
  }
}

test "any capital A in a reply is a copy of gate A, but not of an initial" {
  expect pattern_of("Where is gate A? => A porter knows.") == "___ porter knows."
  expect pattern_of("Is Mr. A. Smith in? => A porter knows.") == "A porter knows."
  expect pattern_of("I need gate A. Where is it? => Gate A is up.") == "___ is up."
}

test "a guess doesn't drop the little word from a name that's asked again" {
  expect refill("Where is gate A? => Gate A is up.", "is it gate a") == "Gate a is up."
  expect refill("Is Will Fox in? => Will Fox is out.", "Will Fox, please") == "Will Fox is out."
  expect refill("Is Will in? => Will is out.", "Will Sam be in?") == "Sam is out."
}
