#!/bin/sh
# Plays games that are far larger than a person would type.
set -e

# Replies mustn't snowball, however many generations there are.
printf '/samples\n/train 1000\nWhere is the exit?\n/why\n' | "$PROGRAM" > out
grep -q '^  Your lesson ' out
[ "$(grep -m 1 '^Robot 1001: ' out | wc -w)" -le 40 ]
grep -q '^Robot 1001: ' out

# Nor when one subject is part of another. The limit is three sentences of 2 * 11 + 20 words.
{
  echo 'When do you close? => We close at six.'
  echo 'Can I book the big meeting room? => The big meeting room is booked, so try the room 12.'
  printf '/train 2000\nWhen do you close?\n'
} | "$PROGRAM" > out
grep -q '^Robot 2001: ' out
[ "$(sed -n 's/^Robot 2001: //p' out | wc -w)" -le 126 ]

{
  seq 200 | sed 's/.*/Is room& free on day&? => Ask clerk& about room&. Mind the step./'
  printf '/demos 1000\n/train 2\n/talk 1\nIs room77 free on day77?\n'
} | "$PROGRAM" > out
grep -qxF 'Robot 1: Ask clerk77 about room77. Mind the step.' out

# The whole reply is one blank, so it becomes an echo of the question.
long=$(seq 5000 | tr '\n' ' ')
printf '%s => %s\n/train\nSay %s\n' "$long" "$long" "$long" | "$PROGRAM" > out
[ "$(tail -n 1 out) " = "Robot 6: say $long" ]

# A successor is its printed lessons, even if they have thousands of sentences.
dots=$(seq 3000 | sed 's/.*/./' | tr '\n' ' ')
printf 'Any %s? => No %s. %s\n%s now => Yes. %s\n/train 1\n/lessons\nAny tea?\n' \
  "$dots" "$dots" "$dots" "$dots" "$dots" | "$PROGRAM" > out
{ sed -n 's/^  [0-9]*\. //p' out; echo 'Any tea?'; } | "$PROGRAM" > twin
[ "$(sed -n 's/^Robot 2: //p' out)" = "$(sed -n 's/^Robot 1: //p' twin)" ]
grep -q '^Robot 1: ' twin

# Every word of a long question is a slip. The words spell out numbers twice, so no other word fits.
spelled() { seq 1000 5999 | sed "s/.*/&$1&/" | tr '0-9\n' 'a-j '; }
printf '%s => %s\nHi => Ho.\nHey => Ho.\n%s\n' "$(spelled xy)" "$(spelled xy)" "$(spelled yx)" \
  | "$PROGRAM" > out
[ "$(tail -n 1 out) " = "Robot 1: $(spelled yx)" ]

# A word can be as long as it likes.
word=$(seq 100000 | tr -d '\n' | tr '0-9' 'a-j')
printf '%s => Yes.\nHi => Ho.\nHey => Ho.\n%s\n' "${word}s" "$word" | "$PROGRAM" > out
[ "$(tail -n 1 out)" = 'Robot 1: Yes.' ]

# A reply has thousands of blanks with pairs, and one of them is swapped.
people=$(seq 3000 | sed 's/.*/Jo& (desk&) and/' | tr '\n' ' ')
swapped=$(echo "$people" | sed 's/Jo7 (desk7)/"Big" Al/')
printf 'Are %sI in? => Try %sme.\nAre %sI in?\n' "$people" "$people" "$swapped" | "$PROGRAM" > out
[ "$(tail -n 1 out)" = "Robot 1: Try ${swapped}me." ]
