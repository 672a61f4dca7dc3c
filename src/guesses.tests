import ./helpers { refill }

test "each blank takes the words that stand where its old ones stood" {
  expect refill(blanks.parcel, "I have a birthday cake for Sam")
    == "I will take the birthday cake to Sam!"
  expect refill(blanks.parcel, "For Sam, I have a cake.") == "I will take the cake to Sam!"
  expect refill("When do you close? => We close at six.", "Where's the cafe?") == "We cafe at six."
}

test "a blank that nothing fits keeps its old words" {
  expect refill(blanks.parcel, "I have a cake") == "I will take the cake to Dr. Lee!"
  expect refill(blanks.parcel, "") == "I will take the parcel to Dr. Lee!"
}

test "a name is copied without the word before it" {
  expect refill("I am with Bo => Bo is out.", "I came to see Dr Al") == "Dr Al is out."
}
