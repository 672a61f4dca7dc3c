import ./helpers { lessons_in, trained }
import ./lineage { Correction, Plan }

fn marked(said: Str, standard: Str) -> Mark {
  mark_of(words.parse_sentences(said), words.parse_sentences(standard))
}

test marked {
  "Good day. Sign here.", "Good day. Sign here."   => :kept
  "GOOD day - (sign here)", "Good day. Sign here." => :kept
  "Good. Day sign. Here.", "Good day. Sign here."  => :kept
  "Sign here. Good day.", "Good day. Sign here."   => :drifted
  "Good day. Good day.", "Good day."               => :drifted
  "Shoo. SIGN HERE!", "Good day. Sign here."       => :drifted
  "Good day, sign here. Shoo.", "Good day. Sign here." => :lost
  "Good day to you.", "Good day."                  => :lost
  "Ask Dr. Lee.", "Ask Dr. Okafor."                => :lost
  "Try floor 1.", "Try floor -1."                  => :lost
  "Dont.", "Don't."                                => :lost
  "?!", "..."                                      => :kept
  "Shoo. :)", "Good day. :)"                       => :drifted
}

test "only the last lesson for each question is listed, under its own number" {
  taught = lessons_in("Hi => Ho.\nBye => So long.\nHI! => Ho.\nAchoo => Bless you.\nbye => Shoo.")
  expect inspect(Lineage(Plan { taught }), 0) == [
    "The inspector visits Robot 1.",
    "  3. kept: HI! => Ho.",
    "  4. kept: Achoo => Bless you.",
    "  5. kept: bye => Shoo.",
    "Robot 1 passes: 3 kept, 0 drifted, 0 lost.",
  ]
}

test "a lesson can be kept again, and only an earlier robot is named as its last keeper" {
  taught = lessons_in("Hello => Good day.\nAchoo! => Bless you.")
  correction = Correction { generation: 3, lesson: taught[1] }
  line = trained(Plan { taught, demonstrations: 1, correction }, 3)
  expect inspect(line, 2)[2] == "  2. lost, last kept by Robot 1: Achoo! => Good day."
  expect inspect(line, 3)[2] == "  2. kept: Achoo! => Bless you."
}
