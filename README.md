# The Robot Trains Its Replacement

Teach a robot receptionist how to answer visitors, then talk to successors who each learned only by overhearing the one before. Rare courtesies vanish, odd habits harden into policy, and it can all be traced back to something you said.

## Playing
    stet build
    tmp/main

Type `QUESTION => REPLY` to teach Robot 1, or `/samples` for ten ready-made lessons. Any other line that doesn't start with `/` is said to the robot. Try these, in this order:

    /samples
    /train
    Where is the toilet?
    /why
    /all When do you close?
    /talk 4
    /correct We close at six.

Robot 6 will tell you "The toilet is down the hall. Mind the goose. Sign here.", and `/why` shows who is to blame for each part. `/help` lists the other commands. Nothing is saved, but the same lines always give the same game, so you can keep yours in a file and play on with `cat game.txt - | tmp/main`.

## How a robot learns
- **Blanks.** Words that a reply copies from its question become a blank, as in "The ___ is down the hall." If different questions for that reply all have the same word, it stops being a blank.
- **Words that matter.** A word calls for a reply if it's common in that reply's questions and rare in the others'. `/mind` shows them.
- **Habits.** A courtesy that's heard twice gets attached to whichever word best foretells it, even "the". If the commonest is heard three times, and in half of the lessons, it becomes policy.
- **Handover.** Visitors ask your questions, with their subjects swapped or two run together. The successor hears three conversations for every two lessons of yours, or as many as you set by `/demos`, and that's all it has to go on.

## What's checked
Proved, for every call that returns:
- A robot that's asked one of its own lessons gives that lesson's reply, unless a later lesson contradicts it.
- A successor's lessons are the conversations that it heard, word for word, and nothing else but a correction that was meant for it. All that it works out comes from those lessons.
- Each reply that it heard is its predecessor's own answer, and it heard no more of them than the limit.
- Each sentence of a reply names a sentence in the robot's lessons, and has only that sentence's words and the asker's, apart from capitals and punctuation.
- Following those sources back always ends, at one of your lessons or your correction.
- Chatting, `/all` and `/why` change no robot, and a command that the game refuses changes nothing.

Only tested: splitting text into words, and so which questions count as the same; which blanks, rules and habits a robot finds; that visitors use only your words; that a second correction is refused, and the first is obeyed and leaves earlier robots alone; the wording of all that's printed; and that the game doesn't crash. That a robot with lessons has something to demonstrate is checked on every call.
