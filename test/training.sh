#!/bin/sh
# Trains a successor from a teacher that has 25,000 lessons. That takes seconds, whatever they are.
set -e

# Reads the lessons. `$1` is asked of the last robot, which has to answer `$2`.
train() {
  { cat; printf '/demos 25000\n/train 2\n%s\n' "$1"; } | timeout 60 "$PROGRAM" > out
  [ "$(tail -n 1 out)" = "Robot 3: $2" ]
}

boxes() { seq "$1" | sed 's/.*/Can I leave a box& for Clerk&? => I will take the box& to Clerk&./'; }

# One rule has all of the examples. With more lessons, most questions are new to the teacher.
boxes 100 | train 'Can I leave a hat for Sam?' 'I will take the box97 to Clerk97.'
boxes 1000 | train 'Can I leave a box7 for Clerk7?' 'I will take the box7 to Clerk7.'

# Each lesson is a rule of its own, with a courtesy of its own, and they all share some words.
seq 1000 | sed 's/.*/Can I leave a box& for Clerk&? => Put the box& on shelf& for Clerk&. Mind step&./' \
  | train 'Can I leave a box7 for Clerk7?' 'Put the box7 on shelf7 for Clerk7. Mind step7.'

# Several kinds of lesson, in words that could be slips for each other.
seq 10001 10250 | tr '0-9' 'a-j' | while read -r word; do
  echo "Where is the room$word? => The room$word is by the door$word."
  echo "Is Mr$word in the hall$word today? => Mr$word is out$word. Try the hall$word. Sign here."
  echo "When do you shut$word? => We shut$word at time$word. Have a biscuit."
  echo "Hello$word! => Good day$word."
done | train 'Hellobaaab!' 'Good daybaaab.'
