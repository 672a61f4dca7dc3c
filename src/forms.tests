// Generated lessons whose subjects can be changed, for the tests of swaps, slips and names.

pub type Slot = first | second | third

pub table Gap | text: Str {
  space       | " "
  little      | " in the "
  other       | " near "
  comma       | ", "
}

pub table Connective | text: Str {
  little             | " is "
  comma              | ", "
  stop               | ". So "
}

pub type Mentions = List<(Connective, Slot)> where it.size <= 4

// A lesson with three subjects in its question. Its reply has `lead`, and then any of them again.
pub data Form { gaps: (Gap, Gap), ends_in_subject: Bool, lead: Slot, mentions: Mentions }

pub fn Form.question(self, subjects: [Text]) -> Text {
  ending = if @ends_in_subject { "?" } else { " today?" }
  "Is {subjects[0]}{@gaps.0.text}{subjects[1]}{@gaps.1.text}{subjects[2]}{ending}"
}

pub fn Form.reply(self, subjects: [Text]) -> Text {
  rest = @mentions.map(((link, slot)) => "{link.text}{subjects[Int(slot)]}")
  "Yes, {subjects[Int(@lead)]}{rest.join("")}."
}
