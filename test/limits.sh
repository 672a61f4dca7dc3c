#!/bin/sh
# Plays games that reach the limit of 50,000 conversations.
set -e

too_many="That's too many. The successors can overhear 50,000 conversations in all."

"$PROGRAM" > out <<END
/train 100000
Hi => Hello.
/train 25001
/train 9223372036854775807
/demos 50001
/demos 25000
/train 3
/train 2
/demos 25001
/train 1
/history
Hi
END
tail -n +5 out > replies
diff - replies <<END
Robot 1 has nothing to pass on. Teach it first, or type /samples.
Robot 1 learns lesson 1.
$too_many
$too_many
$too_many
Each successor overhears 25,000 conversations.
$too_many
Robot 2 overhears 25,000 conversations, and replaces Robot 1.
Robot 3 overhears 25,000 conversations, and replaces Robot 2.
You're talking to Robot 3.
$too_many
$too_many
Robot 2 overhears 25,000 conversations, and replaces Robot 1.
Robot 3 overhears 25,000 conversations, and replaces Robot 2.
Robot 3: Hello.
END

# A lesson would give each successor a third conversation, and is refused unless /demos rules that out.
"$PROGRAM" > out <<END
Hi => Hello.
/train 25000
Hi => Go away.
/samples
Hi
/demos 1
Bye => Farewell.
END
tail -n 7 out > replies
diff - replies <<END
$too_many
$too_many
Robot 25001: Hello.
Each successor overhears 1 conversation.
The successors are trained again. You're talking to Robot 25001.
Robot 1 learns lesson 2.
The successors are trained again. You're talking to Robot 25001.
END

# Three pins last to the end of the longest line that has room for them.
"$PROGRAM" > out <<END
/samples
/demos 4
/pin 2
/pin 8
/train 12500
/pin 9
/inspect
/scores
END
grep -qxF '  2. kept, pinned: Where is the library? => The library is down the hall. Mind the goose.' out
grep -qxF '  8. kept, pinned: When do you close? => We close at six.' out
grep -qxF '  9. kept, pinned: Achoo! => Bless you.' out
[ "$(tail -n 12501 out | grep -cE '^Robot [0-9]+ (passes|fails): ([3-9]|10) kept, ')" -eq 12501 ]

# The inspector looks back through the longest line of all.
printf 'Hello => Good day.\nAchoo! => Bless you.\n/demos 1\n/train 50000\n/inspect\n' | "$PROGRAM" > out
tail -n 4 out > replies
diff - replies <<END
The inspector visits Robot 50001.
  1. kept: Hello => Good day.
  2. lost, last kept by Robot 1: Achoo! => Good day.
Robot 50001 passes: 1 kept, 0 drifted, 1 lost.
END

# Each robot of the longest line forgives a slip for a word that it has heard.
printf 'Hello => Good day.\nAchoo! => Bless you.\n/demos 2\n/pin 2\n/train 25000\n/all Acho!\n' \
  | "$PROGRAM" > out
[ "$(grep -cE '^Robot [0-9]+: Bless you\.$' out)" -eq 25001 ]
