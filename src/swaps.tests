import server/scenarios
import ./forms { Form }
import ./helpers { refill, reply_to }
import ./main { expect_game }

// ## Examples

test "a new subject goes in the blank of the one that it replaces" with scenarios {
  expect_game(
    """
      Is the cafe open? => Yes, the cafe is open.
      Is the gym open?
      Is the swimming pool open?
      Is the cafe busy?
      Is the cafe open?
      """,
    """
      Robot 1 learns lesson 1.
      Robot 1: Yes, the gym is open.
      Robot 1: Yes, the swimming pool is open.
      Robot 1: Yes, the cafe is busy.
      Robot 1: Yes, the cafe is open.
      """,
  )
}

test "a new subject doesn't take the next blank's words with it" with scenarios {
  expect_game(
    """
      Is Tom free? => Tom is free at two.
      Is Sam free?
      Is Dr Lee free?
      /forget 1
      Has my parcel arrived? => Your parcel has not arrived.
      Has my taxi arrived?
      /forget 1
      Is floor 2 open? => Yes, floor 2 is open.
      Is floor 3 open?
      Is floor -1 open?
      /forget 1
      """,
    """
      Robot 1 learns lesson 1.
      Robot 1: Sam is free at two.
      Robot 1: Dr Lee is free at two.
      Robot 1 forgets: Is Tom free? => Tom is free at two.
      Robot 1 learns lesson 1.
      Robot 1: Your taxi has not arrived.
      Robot 1 forgets: Has my parcel arrived? => Your parcel has not arrived.
      Robot 1 learns lesson 1.
      Robot 1: Yes, floor 3 is open.
      Robot 1: Yes, floor -1 is open.
      Robot 1 forgets: Is floor 2 open? => Yes, floor 2 is open.
      """,
  )
}

const cafe = "Is the cafe open? => Yes, the cafe is open."
const visit = "I am here to see Tom. => Tom will be right down."

test "a swapped subject is copied whole, with its little words" {
  expect refill(cafe, "is the room for guests open ?") == "Yes, the room for guests is open."
  expect refill(visit, "I am here to see the head of sales")
    == "The head of sales will be right down."
  for who in ["Marks & Co", "Sam from Acme", "Acme's man and his dog"] {
    expect refill(visit, "I am here to see {who}") == "{who} will be right down."
  }

  expect refill(visit, "I am here to see a man in black") == "A man in black will be right down."
  expect refill("Tea, please => Here is your tea.", "A cup of soup, please")
    == "Here is your cup of soup."
}

test "little words alone, or words that run on, aren't a subject" {
  expect refill("Can Tom come? => Tom is welcome.", each("Can he come?", "Can I come?"))
    == "Tom is welcome."
  for more in [" please", " at two", ", thanks", ". Thanks"] {
    expect refill(visit, "I am here to see Sam{more}") == "Sam will be right down."
  }
}

test "a word that's added between two blanks goes with the first that it can end" {
  expect refill(cafe, "Is the cafe bar open?") == "Yes, the cafe bar is open."
  expect refill("Is Tom free today? => Tom is free.", "Is Tom not free today?")
    == "Tom is not free."
}

test "words copied twice are replaced twice" {
  expect refill("I am Bo => Bo, dear Bo.", "I am Al") == "Al, dear Al."
}

test "blanks that overlap are swapped together" {
  taught = "Is Dr Lee in? => Dr Lee is out, but Lee is due."
  expect refill(taught, "Is Dr Wu in?") == "Dr Wu is out, but Wu is due."
  expect refill(taught, "Is Sam in?") == "Sam is out, but Lee is due."
}

test "a slip for a little word, a closing mark and a percent sign can garble a reply"
    with scenarios {
  expect_game(
    """
      Where is the cafe? => The cafe is down the hall.
      A pen please => Here.
      Where is the gym please?
      Where is the gym pleese?
      /forget 2
      /forget 1
      Is Tom "Tiny" Jones in? => Yes, Tom "Tiny" Jones is in.
      Is Sam Jones in?
      Is Sam in?
      /forget 1
      Can I get 10% off? => Yes, 10% is fine.
      Can I get £7 off?
      """,
    """
      Robot 1 learns lesson 1.
      Robot 1 learns lesson 2.
      Robot 1: The gym is down the hall.
      Robot 1: The gym pleese is down the hall.
      Robot 1 forgets: A pen please => Here.
      Robot 1 forgets: Where is the cafe? => The cafe is down the hall.
      Robot 1 learns lesson 1.
      Robot 1: Yes, Sam Jones is in.
      Robot 1: Yes, Sam Jones is in.
      Robot 1 forgets: Is Tom "Tiny" Jones in? => Yes, Tom "Tiny" Jones is in.
      Robot 1 learns lesson 1.
      Robot 1: Yes, £7% is fine.
      """,
  )
}

// ## Generated lessons

table NewWords | text: Str {
  noun         | "gym"
  name         | "Sam"
  number       | "3"
  joined       | "Bank of England"
  little_name  | "May"
  possessive   | "boys' club"
}

type NewSubject = List<NewWords> where 1 <= it.size <= 3

test "swapping one subject in a lesson's question swaps just that subject in its reply" (
  form: Form,
  new_subject: NewSubject,
) {
  subjects: List<Text> = ["Dr Lee", "floor 2", "open"]
  taught = "{form.question(subjects)} => {form.reply(subjects)}"
  for slot in [form.lead] + form.mentions.map(((_, each_slot)) => each_slot) {
    var swapped = copy subjects
    swapped[Int(slot)] = new_subject.map(part => part.text).join(" ")
    question = form.question(swapped)
    wanted = form.reply(swapped)
    has_room = wanted.split('.')
      .all(sentence => { sentence.words().count() <= question.words().count() + 20 })

    expect (reply_to(taught, question) == wanted) == has_room
  }
}
