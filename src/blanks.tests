import ./helpers { filled_for, pattern_of, refill }

const parcel = "I have a parcel for Dr. Lee. => I will take the parcel to Dr. Lee!"

test "copied words become blanks, unless they're little or fixed" {
  expect pattern_of("Where is the cafe? => The cafe is upstairs.") == "The ___ is upstairs."
  expect pattern_of(parcel) == "I will take the ___ to ___!"
  expect pattern_of(parcel, ["dr"]) == "I will take the ___ to Dr. ___!"
  expect pattern_of("Hello => Good day.") == "Good day."
}

test "each blank takes the words that stand where its old ones stood" {
  expect refill(parcel, "I have a birthday cake for Sam") == "I will take the birthday cake to Sam!"
  expect refill(parcel, "For Sam, I have a cake.") == "I will take the cake to Sam!"
  expect refill("When do you close? => We close at six.", "Where's the cafe?") == "We cafe at six."
}

test "a blank that nothing fits keeps its old words" {
  expect refill(parcel, "I have a cake") == "I will take the cake to Dr. Lee!"
  expect refill(parcel, "") == "I will take the parcel to Dr. Lee!"
}

test "a blank in a long sentence takes the last words that there's room for" {
  question = "Any big red hat?"  // The sentence may grow to 4 + 20 words.
  for (padding, filler) in [(20, "big red hat"), (21, "red hat"), (22, "hat"), (40, "hat")] {
    rest = " so".repeat(padding)
    expect refill("Any tea? => No tea{rest}", question) == "No {filler}{rest}"
  }
}

test "a name is copied without the word before it" {
  expect refill("I am with Bo => Bo is out.", "I came to see Dr Al") == "Dr Al is out."
}

test "words copied twice are replaced twice" {
  expect refill("I am Bo => Bo, dear Bo.", "I am Al") == "Al, dear Al."
}

test "capitals suit the new position" {
  expect refill("Any tea? => Tea is free.", "Any éclairs?") == "Éclairs is free."
  expect refill("Tea, please => Here is your tea.", "Soup, please") == "Here is your soup."
  expect refill("Tea, please => Here is your tea.", "ATM, please") == "Here is your ATM."
}

test "a word isn't given a capital that would make it another word" {
  expect refill("Any tea? => Tea is free.", "Any ılık?") == "ılık is free."
}

test "a copied name is one blank, even if its title comes earlier in the question too" {
  taught = "Is Dr Lee with Dr Wu? => Dr Wu is out."
  expect pattern_of(taught) == "___ is out."
  expect refill(taught, "Is Al with Bo?") == "Bo is out."
  expect refill(taught, "Is Dr Al with Dr Bo?") == "Dr Bo is out."
}

type Noun = room | key | car | park
type Nouns = List<Noun> where it.size <= 4

fn phrase(nouns: Nouns) -> Text { nouns.map(noun => noun.name).join(" ") }

test "a phrase that's copied whole is one blank, whatever else the question has" (
  before: Nouns,
  copied: Nouns,
  after: Nouns,
) {
  if copied.is_empty() { return }
  question = words.parse("Is {phrase(before)} by {phrase(copied)} or {phrase(after)}?")
  sentence = words.parse("Try the {phrase(copied)} now.")
  found = find(question, sentence, Set())
  expect found.map(blank => blank.said) == [Span { start: 2, end: 2 + copied.size }]
  asked = found[0].asked
  expect words.keys(question[asked.start..asked.end]).join(" ") == phrase(copied)
}

const cafe = "Is the cafe open? => Yes, the cafe is open."
const visit = "I am here to see Tom. => Tom will be right down."

test "a swapped subject is copied whole, with its little words" {
  expect refill(cafe, "is the room for guests open ?") == "Yes, the room for guests is open."
  expect refill(visit, "I am here to see the head of sales")
    == "The head of sales will be right down."
  for who in ["Marks & Co", "Sam from Acme", "Acme's man and his dog"] {
    expect refill(visit, "I am here to see {who}") == "{who} will be right down."
  }

  expect refill(visit, "I am here to see a man in black") == "A man in black will be right down."
  expect refill("Tea, please => Here is your tea.", "A cup of soup, please")
    == "Here is your cup of soup."
}

test "little words alone, or words that run on, aren't a subject" {
  expect refill("Can Tom come? => Tom is welcome.", each("Can he come?", "Can I come?"))
    == "Tom is welcome."
  for more in [" please", " at two", ", thanks", ". Thanks"] {
    expect refill(visit, "I am here to see Sam{more}") == "Sam will be right down."
  }
}

test "a word that's added between two blanks goes with the first that it can end" {
  expect refill(cafe, "Is the cafe bar open?") == "Yes, the cafe bar is open."
  expect refill("Is Tom free today? => Tom is free.", "Is Tom not free today?")
    == "Tom is not free."
}

test "blanks that overlap are swapped together" {
  taught = "Is Dr Lee in? => Dr Lee is out, but Lee is due."
  expect refill(taught, "Is Dr Wu in?") == "Dr Wu is out, but Wu is due."
  expect refill(taught, "Is Sam in?") == "Sam is out, but Lee is due."
}

test "a subject that's cut short at its punctuation still reads back" {
  filled = filled_for("Any tea? => No (tea){" so".repeat(21)}", "Any fish & chips?")
  expect words.show(filled).starts_with("No (chips) so")
  expect words.parse(words.show(filled)) == filled
}

test "a blank's own mark doesn't become a sign of the word that fills it" {
  expect refill("Is lift in? => Use the -lift.", "Is 1 in?") == "Use the 1."
  expect refill("Is 5 in? => Dial 5#.", "Is Java in?") == "Dial Java."
  expect refill("Is 5 in? => Dial 5#.", "Is 6 in?") == "Dial 6#."
}

test "A, May and Will are names only with a capital, inside a sentence that isn't shouted" {
  expect pattern_of("Is Will in? => Will will call.") == "___ will call."
  expect pattern_of("Is will in? => Will is out.") == "Will is out."
  expect pattern_of("Is Will in? => He will call.") == "He will call."
  expect pattern_of("IS WILL IN? => Will is out.") == "Will is out."
  expect pattern_of("Is It in? => It is out.") == "It is out."
  for start in ["", "Hello. ", "- "] {
    expect pattern_of("{start}May I? => May I help?") == "May I help?"
  }
}

test "any capital A in a reply is a copy of gate A, but not of an initial" {
  expect pattern_of("Where is gate A? => A porter knows.") == "___ porter knows."
  expect pattern_of("Is Mr. A. Smith in? => A porter knows.") == "A porter knows."
  expect pattern_of("I need gate A. Where is it? => Gate A is up.") == "___ is up."
}

test "a guess doesn't drop the little word from a name that's asked again" {
  expect refill("Where is gate A? => Gate A is up.", "is it gate a") == "Gate a is up."
  expect refill("Is Will Fox in? => Will Fox is out.", "Will Fox, please") == "Will Fox is out."
  expect refill("Is Will in? => Will is out.", "Will Sam be in?") == "Sam is out."
}
