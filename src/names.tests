import server/scenarios
import ./forms { Form }
import ./helpers { lessons_in, pattern_of, refill, reply_to }
import ./main { expect_game }
import ./robot { Robot }

// ## Little words as names

// Whether the little word at `at` is a name in a lesson, and in an asker's new subject.
fn is_name_in_each(question: Str, at: Size) -> (Bool, Bool) {
  text = words.parse(question)
  (in_lesson(text).can_be_copied(at), says_something(text, at))
}

test is_name_in_each {
  "Is May in?", 1      => (true, true)
  "Is - May in?", 2    => (true, true)
  "Is An in?", 1       => (false, true)
  "Is I in?", 1        => (false, false)
  "Is may in?", 1      => (false, false)
  "May I?", 0          => (false, false)
  "Hello. May I?", 1   => (false, false)
  "- May I?", 1        => (false, true)
  "Hello. - May I?", 2 => (false, true)
  "IS MAY IN?", 1      => (false, true)
}

test "a name that's also a little word is a blank" with scenarios {
  expect_game(
    """
      Where is gate A? => Gate A is upstairs.
      Where is gate C?
      Where is gate 5?
      /forget 1
      I am here to see Will. => Will will be right down.
      I am here to see Sam.
      /forget 1
      Is May in? => May is out.
      Is Sam in?
      /forget 1
      May I park here? => May I see your permit?
      Can I park here?
      """,
    """
      Robot 1 learns lesson 1.
      Robot 1: Gate C is upstairs.
      Robot 1: Gate 5 is upstairs.
      Robot 1 forgets: Where is gate A? => Gate A is upstairs.
      Robot 1 learns lesson 1.
      Robot 1: Sam will be right down.
      Robot 1 forgets: I am here to see Will. => Will will be right down.
      Robot 1 learns lesson 1.
      Robot 1: Sam is out.
      Robot 1 forgets: Is May in? => May is out.
      Robot 1 learns lesson 1.
      Robot 1: May I see your permit?
      """,
  )
}

test "a lesson and an asker have different rules for names" with scenarios {
  expect_game(
    """
      Where is gate A? => Gate A is up.
      is it gate a
      /forget 1
      Is Will in? => Will is out.
      Will Sam be in?
      /forget 1
      Is Tom free? => Tom is busy.
      Is An free?
      Is I free?
      /forget 1
      - May I? => May I help?
      - Sam I?
      /forget 1
      Hello, May I? => May I help?
      Hello, Sam I?
      /forget 1
      Tea, please => Here is your tea.
      Soup, please
      - Soup, please
      """,
    """
      Robot 1 learns lesson 1.
      Robot 1: Gate a is up.
      Robot 1 forgets: Where is gate A? => Gate A is up.
      Robot 1 learns lesson 1.
      Robot 1: Sam is out.
      Robot 1 forgets: Is Will in? => Will is out.
      Robot 1 learns lesson 1.
      Robot 1: An is busy.
      Robot 1: Tom is busy.
      Robot 1 forgets: Is Tom free? => Tom is busy.
      Robot 1 learns lesson 1.
      Robot 1: May I help?
      Robot 1 forgets: - May I? => May I help?
      Robot 1 learns lesson 1.
      Robot 1: Sam I help?
      Robot 1 forgets: Hello, May I? => May I help?
      Robot 1 learns lesson 1.
      Robot 1: Here is your soup.
      Robot 1: Here is your Soup.
      """,
  )
}

test "A, May and Will are names only with a capital, inside a sentence that isn't shouted" {
  expect pattern_of("Is Will in? => Will will call.") == "___ will call."
  expect pattern_of("Is will in? => Will is out.") == "Will is out."
  expect pattern_of("Is Will in? => He will call.") == "He will call."
  expect pattern_of("IS WILL IN? => Will is out.") == "Will is out."
  expect pattern_of("Is It in? => It is out.") == "It is out."
  for start in ["", "Hello. ", "- "] {
    expect pattern_of("{start}May I? => May I help?") == "May I help?"
  }
}

test "any capital A in a reply is a copy of gate A, but not of an initial" {
  expect pattern_of("Where is gate A? => A porter knows.") == "___ porter knows."
  expect pattern_of("Is Mr. A. Smith in? => A porter knows.") == "A porter knows."
  expect pattern_of("I need gate A. Where is it? => Gate A is up.") == "___ is up."
}

test "a guess doesn't drop the little word from a name that's asked again" {
  expect refill("Where is gate A? => Gate A is up.", "is it gate a") == "Gate a is up."
  expect refill("Is Will Fox in? => Will Fox is out.", "Will Fox, please") == "Will Fox is out."
  expect refill("Is Will in? => Will is out.", "Will Sam be in?") == "Sam is out."
}

// A letter is compared with a letter, since either can be taken for an initial.
table LittleName | text: Str | usual: Str {
  letter         | "A"       | "B"
  month          | "May"     | "Tom"
  verb           | "Will"    | "Tom"
  shouted        | "WILL"    | "TOM"
}

// Where a name stands in a subject.
table Naming | text: Str {
  alone      | "_"
  last       | "gate _"
  first      | "_ Smith"
}

// The lessons also have the same words as little words. The subject's comes after Zed's, so that
// it wins a tie, since a guess only puts such a name in a blank that had it.
fn lessons_about(subject: Str, form: Form) -> Text {
  subjects: List<Text> = [subject, "floor 2", "open"]
  """
    {form.question(subjects)} => {form.reply(subjects)}
    Will you, or may I, ring a Zed? => Zed will call a cab, and may be late.
    Will you, or may I, ring a {subject}? => {subject} will call a cab, and may be late.
    """
}

test "a lesson's name that's a little word does what any other name would" (
  name: LittleName,
  naming: Naming,
  form: Form,
) {
  taught = lessons_about(naming.text.replace("_", name.text), form)
  usual = lessons_about(naming.text.replace("_", name.usual), form)
  expect Robot(lessons_in(taught)).rules.map(rule => rule.pattern)
    == Robot(lessons_in(usual)).rules.map(rule => rule.pattern.replace(name.usual, name.text))

  for question in [
    form.question(["Sam", "floor 2", "open"]),
    form.question([naming.text, "floor 3", "open"]),
    "Will you, or may I, ring a cab?",
    "Will you, or may I, ring for {naming.text}, thanks?",
  ] {
    expect reply_to(taught, question.replace("_", name.text))
      == reply_to(usual, question.replace("_", name.usual)).replace(name.usual, name.text)
  }
}

// ## Titles and initials

test "a name is copied with its initials" with scenarios {
  expect_game(
    """
      I am here to see Tom. => Tom will be right down.
      I am here to see Mr. A. Smith.
      I am here to see J. K. Rowling.
      I am here to see Mr X.
      """,
    """
      Robot 1 learns lesson 1.
      Robot 1: Mr. A. Smith will be right down.
      Robot 1: J. K. Rowling will be right down.
      Robot 1: Mr X will be right down.
      """,
  )
}

test "a title and an initial don't become policy" with scenarios {
  expect_game(
    """
      Who is the boss? => Mr. J. Smith is the boss.
      Who signs? => Mr. J. Brown signs.
      Who cleans? => Mr. J. Green cleans.
      /mind
      Who is the chef?
      """,
    """
      Robot 1 learns lesson 1.
      Robot 1 learns lesson 2.
      Robot 1 learns lesson 3.
      Robot 1 has worked out:
        [boss who is the] => Mr. J. Smith is the ___.
        [signs who] => Mr. J. Brown ___.
        [cleans who] => Mr. J. Green ___.
      Robot 1: Mr. J. Smith is the chef.
      """,
  )
}

test "an initial isn't mistaken for another use of its letter" {
  expect reply_to("I have a parcel => A. Smith is out.", "I have a cake") == "A. Smith is out."
  expect reply_to("Is gate B for Tom? => Tom is out.", "Ask for Mr. B. Smith")
    == "Mr. B. Smith is out."
  expect reply_to("Tea, please => Here is your tea.", each("A. Smith, please", "A. Smith"))
    == "Here is your A. Smith."
}

table Initial | text: Str {
  little      | "A."
  familiar    | "B."
  other       | "J."
}

type Initials = List<Initial> where it.size <= 3
data Name { has_title: Bool, initials: Initials }

fn Name.text(self, surname: Str) -> Text {
  title = if @has_title { "Mr. " } else { "" }
  "{title}{@initials.map(initial => "{initial.text} ").join("")}{surname}"
}

test "a name is one blank and fills one, whatever its initials" (taught: Name, asked: Name) {
  old_name = taught.text("Brown")
  name = asked.text("Smith")
  lesson = "I have a parcel for {old_name} => {old_name} will be down. Wait for {old_name}!"
  expect Robot(lessons_in(lesson)).rules.map(rule => rule.pattern) == ["___ will be down."]

  // The first is a swap, and the robot has to guess at the others.
  for question in ["I have a parcel for {name}.", "Is this for {name}?", "For {name}, a parcel"] {
    expect reply_to(lesson, question) == "{name} will be down. Wait for {name}!"
  }
}
