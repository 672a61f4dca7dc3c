import ./helpers { lessons_in }

fn pattern_of(taught: Str, fixed: List<Text> = []) -> Text {
  lesson = lessons_in(taught)[0]
  pattern(lesson.reply[0], find(lesson.question, lesson.reply[0], Set.of(fixed)))
}

fn refill(taught: Str, question: Str) -> Text {
  lesson = lessons_in(taught)[0]
  found = find(lesson.question, lesson.reply[0], Set())
  words.show(fill(lesson.reply[0], found, lesson.question, words.parse(question)))
}

const parcel = "I have a parcel for Dr. Lee. => I will take the parcel to Dr. Lee!"

test "copied words become blanks, unless they're little or fixed" {
  expect pattern_of("Where is the cafe? => The cafe is upstairs.") == "The ___ is upstairs."
  expect pattern_of(parcel) == "I will take the ___ to ___!"
  expect pattern_of(parcel, ["dr"]) == "I will take the ___ to Dr. ___!"
  expect pattern_of("Hello => Good day.") == "Good day."
}

test "each blank takes the words that stand where its old ones stood" {
  expect refill(parcel, "I have a birthday cake for Sam") == "I will take the birthday cake to Sam!"
  expect refill(parcel, "For Sam, I have a cake.") == "I will take the cake to Sam!"
  expect refill("When do you close? => We close at six.", "Where's the cafe?") == "We cafe at six."
}

test "a blank that nothing fits keeps its old words" {
  expect refill(parcel, "I have a cake") == "I will take the cake to Dr. Lee!"
  expect refill(parcel, "") == "I will take the parcel to Dr. Lee!"
}

test "a blank in a long sentence takes the last words that there's room for" {
  question = "Any big red hat?"  // The sentence may grow to 4 + 20 words.
  for (padding, filler) in [(20, "big red hat"), (21, "red hat"), (22, "hat"), (40, "hat")] {
    rest = " so".repeat(padding)
    expect refill("Any tea? => No tea{rest}", question) == "No {filler}{rest}"
  }
}

test "a name is copied without the word before it" {
  expect refill("I am with Bo => Bo is out.", "I came to see Dr Al") == "Dr Al is out."
}

test "words copied twice are replaced twice" {
  expect refill("I am Bo => Bo, dear Bo.", "I am Al") == "Al, dear Al."
}

test "capitals suit the new position" {
  expect refill("Any tea? => Tea is free.", "Any éclairs?") == "Éclairs is free."
  expect refill("Tea, please => Here is your tea.", "Soup, please") == "Here is your soup."
  expect refill("Tea, please => Here is your tea.", "ATM, please") == "Here is your ATM."
}

test "a word isn't given a capital that would make it another word" {
  expect refill("Any tea? => Tea is free.", "Any ılık?") == "ılık is free."
}

test "a copied name is one blank, even if its title comes earlier in the question too" {
  taught = "Is Dr Lee with Dr Wu? => Dr Wu is out."
  expect pattern_of(taught) == "___ is out."
  expect refill(taught, "Is Al with Bo?") == "Bo is out."
  expect refill(taught, "Is Dr Al with Dr Bo?") == "Dr Bo is out."
}

type Noun = room | key | car | park
type Nouns = List<Noun> where it.size <= 4

fn phrase(nouns: Nouns) -> Text { nouns.map(noun => noun.name).join(" ") }

test "a phrase that's copied whole is one blank, whatever else the question has" (
  before: Nouns,
  copied: Nouns,
  after: Nouns,
) {
  if copied.is_empty() { return }
  question = words.parse("Is {phrase(before)} by {phrase(copied)} or {phrase(after)}?")
  sentence = words.parse("Try the {phrase(copied)} now.")
  found = find(question, sentence, Set())
  expect found.map(blank => blank.said) == [Span { start: 2, end: 2 + copied.size }]
  asked = found[0].asked
  expect words.keys(question[asked.start..asked.end]).join(" ") == phrase(copied)
}
