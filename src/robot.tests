import ./forms { Form }
import ./helpers { lessons_in, reply_to }

test "a lesson is repeated exactly, whatever the question's capitals and punctuation" {
  expect reply_to("Hello there! => hi - come in.  Sit :)", "HELLO, there") == "hi - come in. Sit :)"
}

test "the later of two conflicting lessons wins" {
  expect reply_to("Open? => Yes.\nOpen? => Yes.\nopen => No.", "Open?") == "No."
}

test "a title's full stop doesn't split the sentence when another word takes its place" {
  expect reply_to("Is the Dr in? => Dr. Lee is out.", "Is the Nurse in?") == "Nurse Lee is out."
}

// Each is a slip for a word of the lessons below: a subject, another word, or a little word.
table Lookalike | text: Str {
  subject       | "Mario"
  thing         | "libary"
  state         | "clsoed"
  other         | "Toady"
  elsewhere     | "Marcel"
  little        | "hall"
  no_slip       | "gym"
}

type Lookalikes = List<Lookalike> where 1 <= it.size <= 2

const long_subjects: List<Text> = ["Maria", "old library", "closed"]
const other_lesson = "Shall parcel => No."

test "a swapped subject is said as it was asked, whatever word it resembles" (
  form: Form,
  new_subject: Lookalikes,
) {
  bot = Robot(
    lessons_in("{other_lesson}\n{form.question(long_subjects)} => {form.reply(long_subjects)}")
  )
  for slot in [form.lead] + form.mentions.map(((_, each_slot)) => each_slot) {
    var swapped = copy long_subjects
    swapped[Int(slot)] = new_subject.map(part => part.text).join(" ")
    remarks = bot.answer(words.parse(form.question(swapped)))
    if remarks[0].source.lesson == 1 { expect show(remarks) == form.reply(swapped) }
  }
}

type Slips = (Bool, Bool, Bool, Bool)

// The habit shows whether the robot took the question for a lesson's.
test "slips change only the spelling of the words in blanks" (form: Form, slips: Slips) {
  taught = """
    {form.question(long_subjects)} => {form.reply(long_subjects)}
    Is it wet => No. Sign here.
    Is it dry => Yes. Sign here.
    """
  respell = [
    (slips.0, "Maria", "MaRia", "Mraia"),
    (slips.1, "library", "libRary", "libary"),
    (slips.2, "closed", "cloSed", "clsoed"),
    (slips.3, "today", "toDay", "tdoay"),
  ].filter(each_slip => each_slip.0)
  is_first_a_blank = form.reply(long_subjects).contains("Maria")
  for (question, is_guess) in [
    (form.question(long_subjects), false),
    (form.question(["Sam", "old library", "closed"]), not is_first_a_blank),
    (form.question(long_subjects).replace("Is ", "Tell me, is "), true),
  ] {
    // A guess may leave a blank its old words. An inner capital shows which it takes from the
    // asker.
    var typed = copy question, marked = copy question
    for (_, right, marker, wrong) in respell {
      typed = typed.replace(right, wrong)
      marked = marked.replace(right, marker)
    }

    var wanted = reply_to(taught, marked)
    for (_, right, marker, wrong) in respell {
      wanted = wanted.replace(marker, wrong)
      if not is_guess { wanted = wanted.replace(right, wrong) }
    }

    expect reply_to(taught, typed) == wanted
  }
}
