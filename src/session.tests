// Plays the lines in a new game, and returns what the last one prints.
fn last_output(script: Str) -> Text {
  var game = Session(), output = ""
  for line in script.lines() {
    output = game.run(commands.parse(line)).join("\n") catch refusal { refusal.message }
  }

  output
}

test "the samples are added once, and don't overrule the player" {
  expect last_output("Achoo => Cover your mouth.\n/samples\n/samples").lines().size == 11
  expect last_output("Achoo => Cover your mouth.\n/samples\nAchoo") == "Robot 1: Cover your mouth."
}

test "/mind shows cues, blanks and habits" {
  expect last_output("/mind") == "Robot 1 hasn't a thought in its head."
  expect last_output("""
    Where is the cafe? => The cafe is upstairs. Mind the goose.
    Shut the door => It is shut. Mind the goose.
    /mind
    """)
    == """
      Robot 1 has worked out:
        [where cafe is the] => The ___ is upstairs.
        [door shut the] => It is ___.
        habit: on hearing "the", say "Mind the goose."
      """
}
