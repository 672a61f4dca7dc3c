# The Robot Trains Its Replacement

Teach a robot receptionist how to answer visitors, then talk to successors who each learned only by overhearing the one before. Rare courtesies vanish, odd habits harden into policy, and it can all be traced back to something you said.

## Playing
    stet build
    tmp/main

Type `QUESTION => REPLY` to teach Robot 1, or `/samples` for ten ready-made lessons. Any other line that doesn't start with `/` is said to the robot. Try these, in this order:

    /samples
    /train
    Where is the toilet?
    /why
    /all When do you close?
    /talk 4
    /correct We close at six.

Robot 6 will tell you "The toilet is down the hall. Mind the goose. Sign here.", and `/why` shows who is to blame for each part. `/help` lists the other commands. Nothing is saved, but the same lines always give the same game, so you can keep yours in a file and play on with `cat game.txt - | tmp/main`.

## Slips of the finger
Teach `Hello => Good day.` and then type "Helo", and the robot says "Good day." It chooses its reply as if you had spelled the word right, and doesn't mention it. Whatever their capitals and the punctuation around them, a word is a slip for a known word when all of these hold:
- Both have only the letters a to z.
- The word that you typed is nowhere in that robot's lessons, and isn't a little word such as "there".
- The known word is in one of that robot's lessons' questions, and has at least five letters.
- They differ by one letter added, dropped or changed, or by two neighbouring letters changing places.
- No other known word fits in this way.

Each word is judged alone, and the inspector and visitors are forgiven just as you are. A robot goes by its own lessons, so a successor that never heard "Hello" makes nothing of "Helo". It can't tell a slip from a new word that looks like one, so a word that fills a blank is spelled as it was typed. If it only knows Maria, it still says "Mario will be right down.", and it sends you to the "libary".

Slips only matter to answering. `/why` and `/lessons` show a question as it was asked, and `/why` says that a slip in a blank was copied from it. A lesson, a correction or a pin has its question as you typed it, so `Helo => Come again?` doesn't conflict with `Hello => Good day.`

## The inspector, and pins
`/inspect` asks the robot each of your questions, and `/inspect N` asks Robot N. A reply is `kept` if it's your lesson's, word for word, whatever the capitals and punctuation. Otherwise it has `drifted` if the two share a sentence, and is `lost` if they don't. A robot passes if it keeps at least half, and `/scores` shows how every robot does.

`/pin N` has the question of your lesson N asked at every handover, so that its answer is never lost, and `/unpin N` takes that back. You can pin three questions. Each takes the place of another visitor, so saving one lesson may cost you another.

**A challenge.** Start a new game with `/samples` and `/train 10`. Robot 11 fails its inspection, without keeping a single lesson. Make it pass by pins alone. It can be done.

## How a robot learns
- **Blanks.** Words that a reply copies from its question become a blank, as in "The ___ is down the hall." If different questions for that reply all have the same word, it stops being a blank. Ask a lesson's question with a new name or phrase in place of one blank's words, and just that blank changes. For any other question, the robot guesses which words go where.
- **Words that matter.** A word calls for a reply if it's common in that reply's questions and rare in the others'. `/mind` shows them.
- **Habits.** A courtesy that's heard twice gets attached to whichever word best foretells it, even "the". If the commonest is heard three times, and in half of the lessons, it becomes policy.
- **Handover.** Visitors ask your questions, with their subjects swapped or two run together, except that pinned questions come first, as you last taught them. The successor hears three conversations for every two lessons of yours, or as many as you set by `/demos`, and that's all it has to go on. The successors can overhear 50,000 conversations in all, and a line that would allow them more is refused.

A single capital and a full stop, other than "I.", is an initial if the next word starts with a capital, and it ends neither a sentence nor a name. That keeps "Mr. A. Smith" whole, but it has limits. "Go to gate B. Hurry." counts as one sentence, and a robot that adds a sentence after "gate B." trails off with "...", as it does after "St." Initials need a space between them, so "J.K." still ends a sentence.

Brackets and quotes around part of a subject belong to it, so "Jo (Accounts)" comes and goes whole. Those around all of a subject aren't copied, and a reply keeps its own. In a lesson, a closing mark still ends a blank, so `"Blue" room` there is two blanks.

In a lesson's question that isn't all capitals, "A", "May" and "Will" are names if they have a capital and don't start a sentence. Such a name makes a blank wherever the reply has it with a capital, as "B" or "Tom" would. That has limits:
- They aren't names in "Will is expecting me.", "Where is gate a?" or "WHERE IS GATE A?", and no other little word is one, such as "I" or "An".
- Any such capital counts, so "Hello, May I park?" has a name. And in `Where is gate A? => A porter knows.`, the reply's "A" is a blank. An initial, as in "Mr. A. Smith", doesn't do that to an "A" that starts a sentence.
- They count for little in choosing a reply, and a robot that's guessing only puts one in a blank that had it before.

`/train` and `/history` report a sentence as lost when the successor's lessons have neither it nor a sentence that came from it. One that's in several of your lessons is reported once, as the first of them shows it.

## What's checked
The numbers are those of the rules in NOTES.md. Some jobs are only tested, whichever rule relies on them:
- Turning a typed line into a command.
- Which spellings count as the same word, and so which questions count as the same. Also which words are little, what counts as punctuation, and which marks end a sentence.
- Which blanks, rules and habits a robot finds, which lesson it imitates, and that a robot with lessons has a reply to your new question. That it has one for a visitor is checked on every call.
- What's printed, except where a rule below says otherwise. That includes showing the chosen robot's reply, and which refusal you get.
- That the game doesn't crash or hang. The proofs say what's true once a command has finished, and not how long it takes. Training is timed on several kinds of lesson, with a teacher that has heard 25,000.

The rules:

1. **What a successor knows.** Proved: its lessons are the conversations that it heard, word for word, and nothing else but a correction that was meant for it. All that it works out comes from those lessons, and their sentences end just where the punctuation shows. Only tested: that a new Robot 1 taught from its `/lessons` is the same robot.
2. **What it hears.** Proved: each reply is its predecessor's own answer, and there are no more of them than the limit, which is your last accepted `/demos` if you gave one. Only tested: the size of the usual limit.
3. **Repeating lessons.** Proved: a robot that's asked one of its own lessons gives that lesson's reply, unless a later lesson contradicts it. Robot 1's lessons are those that you taught or loaded and haven't had it forget, and any correction to it. Only tested: which samples `/samples` loads.
4. **Tracing.** Proved:
   - Each word that a robot says is in your lessons, your correction or the question, apart from capitals, the punctuation around it, and how an accent or an apostrophe was typed. A change of capitals is checked on every call, and skipped if it would make another word.
   - Each sentence of a reply comes from a sentence in the robot's lessons, and has only that sentence's words and the asker's, as they were typed. Following those sentences back always ends at one of yours.
   - Each story in `/why` starts by quoting your lesson of that number, or your correction and the robot that got it. It then goes one robot at a time. Each step is that robot's real answer, and each but the last is a conversation that the next robot heard and drew on. A sentence that's said to be repeated word for word is unchanged.
   - A visitor's words are all from the lessons or the correction that the visitor is credited to.

   Only tested: the wording of the steps in `/why`, the reasons that they give, such as a habit, and that no step is left out when they're printed.
5. **The correction.** Proved: it goes to the robot that you're talking to, and a second one is refused until you take it back. That robot gives its reply to its question, spelled as you typed it, whatever else it learns. Giving it or taking it back changes no earlier robot. Only tested: that it reaches the next robot, in place of the last visitor, and that taking it back restores the later robots.
6. **Chatting.** Proved: only teaching, `/samples`, `/forget`, `/correct`, `/uncorrect`, `/pin`, `/unpin`, `/demos` and `/reroll` can change a robot. `/train` adds robots, and leaves the others as they were. A reply depends on nothing that was said in earlier chat.
7. **No snowballing.** Proved: in any generation, a sentence is at most 20 words longer than twice the longest question or sentence that you typed. Only tested: how many sentences a reply has.
8. **Swapping a subject.** Only tested: that a new subject in a lesson's question changes just that subject in the reply, and is said as it was asked, even if it looks like a slip or has brackets or quotes. Robot 1 is tried on generated lessons, and successors on a few questions. That no pair is split is tried on three generations.
9. **The limit.** Proved: the successors have never overheard more than 50,000 conversations in all. A lesson, `/samples`, `/demos` or `/train` is refused if it would allow more. Otherwise it's accepted, except for a `/train` with nothing to pass on, or a `/demos` that's above 50,000 or leaves no room beside the pins. A refused command of any kind changes nothing.
10. **Pinned answers.** Proved: every successor gives exactly its predecessor's reply to a pinned question, unless it got the correction to that question. There are at most three pins, and they always leave room for another visitor. Within those limits you can pin any of your questions, once, and you can always unpin it. A pin stays until you unpin it or forget the last lesson with its question. Only the first visitors make way for pins, and never the last. Only tested: the pinned questions' wording and order.
11. **The inspector.** Proved: each reply that it marks is that robot's own answer to your lesson's question, and is marked `kept`, `drifted` or `lost` as described above. `/inspect` and `/scores` change nothing. Only tested: which robot and lessons are inspected, "last kept by", and the scores.
12. **Taking pins back.** Proved: `/pin` and `/unpin` leave your lessons, your correction, your `/demos`, your rerolls and the number of robots alone. Two games that agree on those, and have no pins, have the same robots.
13. **Slips.** Proved: a robot reads a word as a known word exactly when the five conditions under "Slips of the finger" hold, and leaves every other word alone. It draws on the same sentences of its lessons, for the same reasons, as if you had typed what it read, except that one that it would have repeated may be changed. A question with no slip is answered just as it's spelled. Only tested: that only the words in blanks differ, that those are the asker's and not the lesson's, and that a question with no slip gets the reply that it got before robots forgave slips.
14. **Whose words count.** Proved: those five conditions are judged on the robot's own lessons, so it never reads a slip as a word that isn't in their questions.
15. **Losses.** Only tested: what's reported lost, against a model, and that the successor's lessons don't have it.
