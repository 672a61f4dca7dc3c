// Which words are slips. forgiving.tests has how a question with slips is answered.
import server/scenarios
import ./helpers { lessons_in, spelled_right }
import ./main { expect_game }

// ## What a finger can do

test is_one_slip {
  "helo", "hello"   => true
  "ello", "hello"   => true
  "helllo", "hello" => true
  "hellos", "hello" => true
  "jello", "hello"  => true
  "ehllo", "hello"  => true
  "helol", "hello"  => true
  "hello", "hello"  => false
  "hlelp", "hello"  => false
  "lehlo", "hello"  => false
  "elloh", "hello"  => false
  "hel", "hello"    => false
}

// Every text of up to `size` of these letters.
fn spellings(letters: Str, size: Int) -> List<Text> {
  if size == 0 { return [""] }
  longer = spellings(letters, size - 1).flat_map(rest => letters.char_list().map(c => "{c}{rest}"))
  [""] + longer
}

test "one slip is just what a finger can do to a short word" {
  all = spellings("abc", 5)
  for right in all {
    slips = helpers.mistypings(right, "abc")
    for typed in all { expect is_one_slip(typed, right) == slips.has(typed) }
  }
}

// ## Known words

const lobby = """
  Hello, is Priya in? => Priya is out. Try the cello room.
  Where is the LIBRARY, please? => Upstairs.
  Is this McDonald? => No.
  Paint or print? => Neither.
  Any taxi, pint or Straße? => None.
  Their room12 isn't ready => Sorry.
  """

fn forgiven(question: Str) -> Text {
  words.show(Vocabulary(lessons_in(lobby)).forgive(words.parse(question)))
}

test "each slip is spelled right, inside its own punctuation" {
  expect forgiven("(helo!) - wehre is the libary, pleese?")
    == "(hello!) - where is the library, please?"
}

test "a word that's in a lesson, or is a little word, is no slip" {
  word = each("cello", "CELLO", "pint", "there", "here", "they")
  expect forgiven(word) == word
}

test "a known word is in a question, and has at least five letters" {
  word = each("upstars", "taxo", "taxis")
  expect forgiven(word) == word
}

test "both words have only the letters a to z" {
  word = each("hell0", "héllo", "hel-lo", "hello#", "where's", "Stra", "strase", "room1", "isnt")
  expect forgiven(word) == word
}

test "only another known word makes a slip too doubtful to forgive" {
  expect forgiven("point") == "point"
  expect forgiven("pant jello") == "paint hello"
}

test "a word that's taught twice, or in an overruled lesson, is one known word" {
  vocabulary = Vocabulary(lessons_in("Hello => Try the cello.\nHELLO! => Shoo."))
  expect words.show(vocabulary.forgive(words.parse("helo cello"))) == "hello cello"
}

// A word is read as a name if the asker gave it a capital, and not if the lesson did.
test forgiven {
  "libary"   => "library"
  "Libary"   => "Library"
  "PRYA"     => "Priya"
  "prya"     => "priya"
  "Rpiya"    => "Priya"
  "Riya"     => "Priya"
  "Opriya"   => "Priya"
  "rPiya"    => "priya"
  "McDonlad" => "Mcdonald"
}

test "a word that only looks like a slip isn't forgiven" with scenarios {
  expect_game(
    """
      Hello => Good day.
      Taxi! => Outside.
      Where? => Upstairs.
      Music? => We have a cello.
      Excuse me => One moment.
      Pardon me => One moment.
      Jello
      Cello
      Hlelp
      Hell0
      Héllo
      Taxo!
      Were?
      There?
      Wehre?
      """,
    """
      Robot 1 learns lesson 1.
      Robot 1 learns lesson 2.
      Robot 1 learns lesson 3.
      Robot 1 learns lesson 4.
      Robot 1 learns lesson 5.
      Robot 1 learns lesson 6.
      Robot 1: Good day.
      Robot 1: One moment.
      Robot 1: One moment.
      Robot 1: One moment.
      Robot 1: One moment.
      Robot 1: One moment.
      Robot 1: One moment.
      Robot 1: One moment.
      Robot 1: Upstairs.
      """,
  )
}

test "a word that two known words fit is no slip, until one is forgotten" with scenarios {
  expect_game(
    """
      Paint? => Still wet.
      Print? => Out of ink.
      Excuse me => One moment.
      Pardon me => One moment.
      Pant?
      Prnit?
      Point?
      /forget 1
      Point?
      """,
    """
      Robot 1 learns lesson 1.
      Robot 1 learns lesson 2.
      Robot 1 learns lesson 3.
      Robot 1 learns lesson 4.
      Robot 1: Still wet.
      Robot 1: Out of ink.
      Robot 1: One moment.
      Robot 1 forgets: Paint? => Still wet.
      Robot 1: Out of ink.
      """,
  )
}

// ## Against a model

// Words that are a slip or two from each other, or that only look it.
table Near     | text: Str {
  paint        | "paint"
  print        | "Print?"
  point        | "point"
  pint         | "pint,"
  pant         | "Pant"
  swapped      | "pirnt"
  plural       | "paints"
  digit        | "pa1nt"
  little       | "there"
  short_little | "here"
  place        | "Where"
}

type Line = List<Near> where it.size <= 3
type NearLessons = List<(Line, Line)> where it.size <= 4

fn typed(line: Line) -> Text { line.map(word => word.text).join(" ") }

test "slips are forgiven as a slow model forgives them" (pairs: NearLessons) {
  taught = pairs.filter_map(((question, reply)) => lessons.parse(typed(question), typed(reply)))
  question = Near.all.map(word => word.text).join(" ")
  expect words.show(Vocabulary(taught).forgive(words.parse(question)))
    == spelled_right(taught, question)
}
