// Lessons for a player who would rather not start from nothing.
import ./lessons { Lesson }

const pairs: List<(Text, Text)> = [
  ("Where is the cafe?", "The cafe is down the hall."),
  ("Where is the library?", "The library is down the hall. Mind the goose."),
  ("I'm here to see Dr Okafor.", "Dr Okafor will be right down. Please take a seat."),
  ("I have a meeting with Priya.", "Priya will be right down."),
  ("I have a parcel for Mr Finch.", "I will take the parcel to Mr Finch. Sign here."),
  ("I have lost my umbrella.", "I am so sorry about your umbrella. Have a biscuit."),
  ("Can I borrow a pen?", "You may have one pen. Do not tell the others."),
  ("When do you close?", "We close at six."),
  ("Achoo!", "Bless you."),
  ("Help, the building is on fire!", "Leave by the nearest exit. Mind the goose."),
]

pub fn all() -> List<Lesson> {
  pairs.map(((question, reply)) => lessons.parse(question, reply) else panic("a bad sample"))
}
