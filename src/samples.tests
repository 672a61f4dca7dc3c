import ./helpers { last_output }

// What /samples prints in a new game.
pub const listing = """
  You taught Robot 1:
    1. Where is the cafe? => The cafe is down the hall.
    2. Where is the library? => The library is down the hall. Mind the goose.
    3. I'm here to see Dr Okafor. => Dr Okafor will be right down. Please take a seat.
    4. I have a meeting with Priya. => Priya will be right down.
    5. I have a parcel for Mr Finch. => I will take the parcel to Mr Finch. Sign here.
    6. I have lost my umbrella. => I am so sorry about your umbrella. Have a biscuit.
    7. Can I borrow a pen? => You may have one pen. Do not tell the others.
    8. When do you close? => We close at six.
    9. Achoo! => Bless you.
    10. Help, the building is on fire! => Leave by the nearest exit. Mind the goose.
  """

// What /train then tells of the first five successors.
pub const five_handovers = """
  Robot 2 overhears 15 conversations, and replaces Robot 1.
    lost: "We ___ at six."
    new habit: on hearing "lost", say "Have a biscuit."
    new habit: on hearing "mr", say "Sign here."
  Robot 3 overhears 15 conversations, and replaces Robot 2.
    lost: "Leave by the nearest exit."
    lost: "You may have one ___."
    lost: "Do not tell the others."
  Robot 4 overhears 15 conversations, and replaces Robot 3.
  Robot 5 overhears 15 conversations, and replaces Robot 4.
    new policy: tell everyone "Sign here."
  Robot 6 overhears 15 conversations, and replaces Robot 5.
    new habit: on hearing "help", say "Have a biscuit."
    new habit: on hearing "meeting", say "Mind the goose."
  """

test "the samples are added once, and don't overrule the player" {
  expect last_output("Achoo => Cover your mouth.\n/samples\n/samples").lines().size == 11
  expect last_output("Achoo => Cover your mouth.\n/samples\nAchoo") == "Robot 1: Cover your mouth."
}
