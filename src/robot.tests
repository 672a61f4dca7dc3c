import ./forms { Form }
import ./helpers { lessons_in, reply_to }

test "a lesson is repeated exactly, whatever the question's capitals and punctuation" {
  expect reply_to("Hello there! => hi - come in.  Sit :)", "HELLO, there") == "hi - come in. Sit :)"
}

test "the later of two conflicting lessons wins" {
  expect reply_to("Open? => Yes.\nOpen? => Yes.\nopen => No.", "Open?") == "No."
}

const superstitious = """
  Where is the cafe? => The cafe is upstairs. Mind the goose.
  Is the lift safe? => Nobody has complained. Mind the goose.
  When do you close? => We close at six.
  Who are you? => I am a robot. I was made here. I like it.
  Goodbye => Come again soon.
  """

test "a courtesy that's heard twice is set off by a word that the questions share" {
  expect reply_to(superstitious, "When do you close, and is that soon?")
    == "We close at six. Mind the goose."
  expect reply_to(superstitious, "When do you open?") == "We open at six."
}

test "a courtesy in half of the lessons becomes policy, but doesn't spoil a lesson" {
  taught = superstitious + "\nHelp! => Stay calm, please. Mind the goose."
  expect reply_to(taught, "When do you open?") == "We open at six. Mind the goose."
  expect reply_to(taught, "When do you close?") == "We close at six."
}

test "a habit crowds out a rarer courtesy" {
  expect reply_to(superstitious, "Who is you?") == "I am a robot. I was made here. Mind the goose."
}

test "a greeting stays at the front" {
  taught =
    "Tea now => Ahoy! It is brewing.\nCake now => Ahoy! We have none.\nTaxi => One is coming."
  expect reply_to(taught, "Taxi now") == "Ahoy! One is coming."
}

test "a title's full stop doesn't split the sentence when another word takes its place" {
  expect reply_to("Is the Dr in? => Dr. Lee is out.", "Is the Nurse in?") == "Nurse Lee is out."
}

// A teacher adds the full stop whenever it says something after the courtesy.
test "a courtesy is one habit, whether or not it was heard with a full stop" {
  taught = """
    tea now => it is brewing. sign here
    cake now => we have none. sign here
    taxi today => one is coming. sign here. take a seat
    bus today => it has just left. sign here. take a seat
    when do you close => we close at six
    """
  expect reply_to(taught, "when do you close, now, today")
    == "we close at six. sign here. take a seat"
}

table Utterance | text: Str {
  answer        | "the cafe is upstairs"
  courtesy      | "Sign here"
  aside         | "Sit (now)"
  abbreviated   | "Go to Main St"
  time          | "Come at 5 p.m"
}

table Stop | text: Str {
  missing  | ""
  full     | "."
  trailing | "..."
}

type Replies = List<(Utterance, Utterance, Stop)> where it.size <= 6

// Each reply is two sentences, and `ending` gives the second one's last marks.
fn thoughts(replies: Replies, ending: fn(Stop) -> Text) -> (List<Text>, List<Habit>) {
  bot = Robot(List.filled_by(replies.size, at => {
    (first, second, stop) = replies[at]
    lessons_in("Is cafe {at} open? => {first.text}... {second.text}{ending(stop)}")[0]
  }))

  (bot.rules.map(rule => rule.pattern), bot.habits)
}

test "rules and habits don't depend on the stops that a teacher adds" (replies: Replies) {
  expect thoughts(replies, stop => stop.text) == thoughts(replies, _ => "...")
}

// Each is a slip for a word of the lessons below: a subject, another word, or a little word.
table Lookalike | text: Str {
  subject       | "Mario"
  thing         | "libary"
  state         | "clsoed"
  other         | "Toady"
  elsewhere     | "Marcel"
  little        | "hall"
  no_slip       | "gym"
}

type Lookalikes = List<Lookalike> where 1 <= it.size <= 2

const long_subjects: List<Text> = ["Maria", "old library", "closed"]
const other_lesson = "Shall parcel => No."

test "a swapped subject is said as it was asked, whatever word it resembles" (
  form: Form,
  new_subject: Lookalikes,
) {
  bot = Robot(
    lessons_in("{other_lesson}\n{form.question(long_subjects)} => {form.reply(long_subjects)}")
  )
  for slot in [form.lead] + form.mentions.map(((_, each_slot)) => each_slot) {
    var swapped = copy long_subjects
    swapped[Int(slot)] = new_subject.map(part => part.text).join(" ")
    remarks = bot.answer(words.parse(form.question(swapped)))
    if remarks[0].source.lesson == 1 { expect show(remarks) == form.reply(swapped) }
  }
}

type Slips = (Bool, Bool, Bool, Bool)

// The habit shows whether the robot took the question for a lesson's.
test "slips change only the spelling of the words in blanks" (form: Form, slips: Slips) {
  taught = """
    {form.question(long_subjects)} => {form.reply(long_subjects)}
    Is it wet => No. Sign here.
    Is it dry => Yes. Sign here.
    """
  respell = [
    (slips.0, "Maria", "MaRia", "Mraia"),
    (slips.1, "library", "libRary", "libary"),
    (slips.2, "closed", "cloSed", "clsoed"),
    (slips.3, "today", "toDay", "tdoay"),
  ].filter(each_slip => each_slip.0)
  is_first_a_blank = form.reply(long_subjects).contains("Maria")
  for (question, is_guess) in [
    (form.question(long_subjects), false),
    (form.question(["Sam", "old library", "closed"]), not is_first_a_blank),
    (form.question(long_subjects).replace("Is ", "Tell me, is "), true),
  ] {
    // A guess may leave a blank its old words. An inner capital shows which it takes from the
    // asker.
    var typed = copy question, marked = copy question
    for (_, right, marker, wrong) in respell {
      typed = typed.replace(right, wrong)
      marked = marked.replace(right, marker)
    }

    var wanted = reply_to(taught, marked)
    for (_, right, marker, wrong) in respell {
      wanted = wanted.replace(marker, wrong)
      if not is_guess { wanted = wanted.replace(right, wrong) }
    }

    expect reply_to(taught, typed) == wanted
  }
}
