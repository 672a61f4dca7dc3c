// The limit of 50,000 conversations. test/limits.sh has the games that reach it.
import ./helpers { last_output }

const too_many = "That's too many. The successors can overhear 50,000 conversations in all."

test "a mistyped number is refused" {
  expect last_output("/demos 10000000") == too_many
  expect last_output("Hi => Hello.\n/train 2\n/demos 25001") == too_many
}

test "another refusal comes before the one for too many conversations" {
  expect last_output("/demos 50000\n/train 2").starts_with("Robot 1 has nothing to pass on.")
  expect last_output("/demos 99999999999999999999").starts_with("/demos needs a whole number")
}

// Successors that have nobody to overhear cost nothing, but still count.
test "the limit is on the conversations that are allowed, and can be reached" {
  idle = "Hi => Hello.\n/train 2\n/forget 1"
  expect last_output("{idle}\n/demos 25000").starts_with("Each successor overhears 25,000")
  expect last_output("{idle}\n/demos 25001") == too_many
  expect last_output("/demos 50000") == "Each successor overhears 50,000 conversations."
  expect last_output("/demos 50001") == too_many
}
