import server/scenarios
import ./main { expect_game }

// ## Words

test "keys ignore capitals, spacing and punctuation, but not symbols" {
  expect keys(parse("  WHERE’S\tthe “Café” ?! ")) == ["where's", "the", "café"]
  expect keys(parse("C++ 👋")) == ["c++", "👋"]
  expect keys(parse("... ?")).is_empty()
}

test "only the spacing changes when text is taken apart and shown" (text: Text) {
  expect show_sentences(parse_sentences(text)) == unicode.words(text).join(" ")
}

test "a word reads back as itself, whatever is done to its capitals and punctuation" (text: Text) {
  for word in parse("{text} ılık İpek ßen ǆep ŉ ΟΔΟΣ ſo") {
    for changed in [word, word.capitalized(), word.uncapitalized()] {
      expect parse(changed.text()) == [changed]
      if not word.key.is_empty() {
        quoted = changed.punctuated("“", ".”")
        expect parse(quoted.text()) == [quoted]
      }
    }
  }
}

test "a word's punctuation is all that's at either end of it, but for its signs" (text: Text) {
  for token in unicode.words("{text} ({text}) “it's”, -- ...a.m.!") {
    word = Word(token)
    (rest, closing) = unicode.split_suffix_where(token, is_punctuation)
    (opening, spelling) = unicode.split_prefix_where(rest, is_punctuation)
    minus = Int(opening.ends_with("-") and takes_minus(spelling))
    sharp = Int(closing.starts_with("#") and takes_sharp(spelling))
    expect word.opening == opening[..opening.size - minus] and word.closing == closing[sharp..]
    expect word.spelling == "{"-".repeat(minus)}{spelling}{"#".repeat(sharp)}"
  }
}

// ## Signs

test "a sign stays with its word" with scenarios {
  expect_game(
    """
      Do you teach C#? => No C# here.
      Do you teach Java?
      /forget 1
      Do you teach Cobol? => No Cobol here.
      Do you teach C#?
      /forget 1
      What is on floor -1? => The car park.
      What is on floor 1? => The cafe.
      What is on floor -1?
      what is on floor (-1)
      What is on floor #1?
      """,
    """
      Robot 1 learns lesson 1.
      Robot 1: No Java here.
      Robot 1 forgets: Do you teach C#? => No C# here.
      Robot 1 learns lesson 1.
      Robot 1: No C# here.
      Robot 1 forgets: Do you teach Cobol? => No Cobol here.
      Robot 1 learns lesson 1.
      Robot 1 learns lesson 2.
      Robot 1: The car park.
      Robot 1: The car park.
      Robot 1: The cafe.
      """,
  )
}

const openings: List<Text> = ["", "(", "-", "(-", "--", "-(", "#"]
const closings: List<Text> = ["", ".", "#", "#.", "##", ".#", "-"]

table Core     | text: Str  | takes_minus: Bool | takes_sharp: Bool {
  number       | "1"        | true              | false
  other_script | "٣"        | true              | false
  letter       | "C"        | false             | true
  accented     | "E\u{301}" | false             | true
  both         | "3D"       | true              | true
  neither      | "B-2"      | false             | false
  symbol       | "C++"      | false             | false
}

test "a minus before a digit and a sharp after a letter are in the word, and no other marks are" {
  for core in Core.all {
    for opening in openings {
      for closing in closings {
        minus: Text = if core.takes_minus and opening.ends_with("-") { "-" } else { "" }
        sharp: Text = if core.takes_sharp and closing.starts_with("#") { "#" } else { "" }
        word = Word("{opening}{core.text}{closing}")
        expect word.spelling == "{minus}{core.text}{sharp}"
        expect word.text() == "{opening}{core.text}{closing}"
      }
    }
  }
}

test "no punctuation that a robot puts around a word makes it another word" {
  for spelling in Core.all.map(core => "{core.text}") + ["-1", "C#"] {
    for opening in openings {
      for closing in closings {
        word = Word(spelling).punctuated(opening, closing)
        expect word.spelling == spelling and parse(word.text()) == [word]
      }
    }
  }
}

// ## Where sentences end

fn split(text: Str) -> List<Text> { parse_sentences(text).map(sentence => show(sentence)) }

test "a title doesn't end a sentence" {
  expect split("Hello! Dr. Lee is out. back soon") == ["Hello!", "Dr. Lee is out.", "back soon"]
  expect split(" ").is_empty()
}

test "a time of day ends a sentence if a capital follows" {
  expect split("At 5 p.m. we close. At 9 a.m. Come then.")
    == ["At 5 p.m. we close.", "At 9 a.m.", "Come then."]
}

test "an abbreviation doesn't end a sentence when a comma or a bracket follows its full stop" {
  expect split("We open at 9 a.m., and close at five.") == ["We open at 9 a.m., and close at five."]
  expect split("It's open (until 5 p.m.) on weekdays.") == ["It's open (until 5 p.m.) on weekdays."]
}

const pauses: List<Text> = [",", ";", ":", "),", "”,"]
const closers: List<Text> = ["", ")", "”", "'", "]", "\")"]

test "an abbreviation ends a sentence only by another mark, or as a time that a capital follows" {
  for short in ["Dr", "Mr", "Mrs", "Ms", "Mx", "Prof", "St", "e.g", "i.e", "a.m", "P.M"] {
    is_time = short.lower_ascii().ends_with(".m")
    for after in pauses + closers {
      expect split("So {short}.{after} then").size == 1
      expect split("So {short}.{after} Then").size
        == if is_time and closers.has(after) { 2 } else { 1 }
      for mark in [".", "!", "?", "…"] { expect split("So {short}.{after}{mark} then").size == 2 }
    }
  }
}

test "a letter's full stop ends a sentence unless it's an initial's" {
  capitals: List<Text> = ["A", "B", "(J", "É", "E\u{301}", "Ж"]
  for letter in capitals + ["I", "b", "BB", "J.K", "3", "Ⅷ"] {
    for closing in [".", ".)", ".,", "...", "!"] {
      for (next, has_capital) in [
        ("Hurry", true),
        ("“Hurry”", true),
        ("hurry", false),
        ("3", false),
      ] {
        is_initial = capitals.has(letter) and closing == "." and has_capital
        expect split("See {letter}{closing} {next}").size == if is_initial { 1 } else { 2 }
      }
    }
  }
}

// ## Mending breaks

fn one_after_another(first: Str, second: Str) -> Text {
  next = parse_sentences(second)[0]
  show_sentences([ended_before(parse_sentences(first)[0], next[0]), next])
}

test "an unfinished sentence doesn't run into the next" {
  expect one_after_another("upstairs", "bye") == "upstairs. bye"
  expect one_after_another("At 5 p.m.", "Bye") == "At 5 p.m. Bye"
  expect one_after_another("At 5 p.m.", "bye") == "At 5 p.m... bye"
  expect one_after_another("On Main St", "Bye") == "On Main St... Bye"
  expect one_after_another("Go (now!)", "Bye") == "Go (now!) Bye"
}

test "a sentence trails off where its last letter would be taken for an initial" {
  expect one_after_another(each("Go to gate B.", "Go to gate B"), "Hurry")
    == "Go to gate B... Hurry"
  expect one_after_another("Go to gate B", "hurry") == "Go to gate B. hurry"
}

test "mending a break after an abbreviation's place keeps its other punctuation" {
  for after in pauses + closers {
    expect show(unbroken(parse("At noon.{after} then"))) == "At noon{after} then"
    expect one_after_another("Ask Dr.{after}", "Bye").contains(".{after}")
  }
}
