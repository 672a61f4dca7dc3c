# Notes

## Rules that must always hold
1. A successor knows only the demonstrations that it heard, and my correction if I gave it one. It's the same as a new Robot 1 that's taught its `/lessons` line for line, initials and signs included.
2. What a successor hears is what the robot before it really says, in no more conversations than the limit.
3. A robot that's asked a question from its own lessons gives that lesson's reply, unless they conflict.
4. Every sentence that a robot says can be traced, a generation at a time, to something that I taught. No robot makes up a word.
5. There's at most one correction. The robot that gets it obeys it, and earlier robots don't change.
6. Chatting with a robot, or looking into it, teaches it nothing. Training a successor changes no existing robot.
7. Replies don't snowball. However many generations there are, no sentence is more than 20 words longer than twice the longest question or sentence that I typed.
8. Swapping one subject in a lesson's question swaps just that subject in its reply, whenever the robot answers from that lesson and has room. A subject is the words of one blank. The new one is said as it was asked, even if it looks like a slip, and never with half of a pair of brackets or quotes.
9. The successors never overhear more than 50,000 conversations in all, and a refused line changes nothing.
10. A pinned answer is never lost. Every successor answers a pinned question exactly as its predecessor does, unless it's the robot that got my correction to that question.
11. Each reply that the inspector shows is what that robot says when I ask it myself, and the marks and scores follow from those replies.
12. Once every pin is taken back, the robots are those that the same lessons and settings give without pins.
13. A robot chooses its reply as it would with each slip spelled right, but a word that fills a blank is spelled as it was typed, whoever asks. Forgiving changes no reply to a question that has no slip.
14. What a robot forgives depends on its own lessons alone. A successor doesn't recognize a word that it never heard.
15. Nothing is reported lost that the successor's lessons still have.

## Other rules
These are the rules that neither SPEC.md nor README.md gives.

### Lines and lessons
- A blank line is ignored, a line that isn't UTF-8 is refused, and control characters become U+FFFD.
- A lesson's question needs a word, and its reply can't be blank. The first `=>` divides them, so a question that has one, as after `/all`, can't be corrected. `/teach QUESTION => REPLY` can teach a question that starts with `/`.
- Lessons go to Robot 1, whichever robot the player is talking to. `/samples` skips any question that the player has already taught.
- An overruled lesson shows in `/lessons`, but plays no part in rules or habits.

### Words and sentences
- A "-" that starts a word and comes directly before a digit is part of the word, even inside brackets. So is a "#" directly after a letter, and any punctuation inside a word, so "don't" isn't "dont".
- The full stop of Dr., Mr., Mrs., Ms., Mx., Prof., St., e.g., i.e., a.m. or p.m. doesn't end a sentence, except that of "a.m." or "p.m." before a capital, with no comma, colon or semicolon between.
- An initial has no mark after it but its full stop. It keeps its capital in a blank, and isn't a little word even if it's "A."
- A robot punctuates a new reply so that its sentence breaks can be read back. It adds a missing full stop between sentences, or "..." where that would look like an abbreviation's or an initial's, and drops one that a blank has left in mid-sentence.

### Names
- A little word fills a blank only as part of a swapped subject, or as a name that the blank had before. Even as a name, it counts for less in choosing a reply.
- In an asker's new subject, any little word but "I" is a name if it has a capital and doesn't start a sentence. Unlike a lesson's, it's one even in a question that's all capitals, or after a lone dash that opens the sentence. src/names.stet sets the two rules side by side.
- An initial "A." in a lesson's question doesn't make a blank of an "A" that starts a sentence of its reply.

### Subjects
- A swapped subject stays inside one sentence, and doesn't end in a little word unless that's a name. One that starts the question drops its "a" or "the" if the reply has its own.
- At either end of a question, it also has no comma, colon or semicolon, and no little words but names, "of", "from", "and", "&", those like "the" or "my", and those like "in" or "at" that don't follow a name. So "the man in black" and "Sam from Acme" are subjects there, but "Sam at two" isn't.
- A word that's added between two blanks goes with the first that it can end. Blanks that overlap, such as "Dr Lee" and "Lee", are swapped together if the change is inside both.
- A robot guesses when the word that changes isn't a blank, as "cafe" isn't in `Is the cafe open? => Yes, it is open.` If it recognizes no word, it uses the kind of reply that it heard most.

### Filling a blank
- A blank that nothing fits keeps its old words.
- A word takes its blank's capital, unless that would make it another word, as with "ılık". The blank drops a "-" or "#" of its own that would become part of the word.
- Blanks can lengthen a sentence until it's 20 words longer than the question. Past that, a blank takes just the last words of what it's offered, down to as many as it had, less any punctuation that stands alone in front of them. Below that, subjects that share a word can stutter, as in "the big big meeting room".

### Brackets and quotes
- A pair belongs to a subject if either mark is inside it, even as in "friend(s)". That holds in replies and visitors' questions, and for the blanks in `/mind` and `/history`. A pair around a whole subject, or a lone mark at either end of one, stays in its own sentence and isn't copied.
- A pair that runs past a new subject is closed at its end, so "Al (Sales, floor 2)" can give "Al (Sales)", unless the old subject left the same pair open. An old pair stays, around the new subject, if its far mark stands alone or is inside a word. A stop just inside a pair, as in `Jo "Tiny."`, is the sentence's unless another follows or it's an abbreviation's.

### Habits
- Habits and policy only affect new questions, and never a lesson that's repeated, even with slips. They can lengthen a reply to three sentences, and past that they crowd out its other courtesies.
- Sentences that differ only in their final full stops count as one in rules, habits and losses, and `/mind` and `/history` show them with one. Any other difference, even a capital, makes them two.

### Slips
- Overruled lessons and the robot's correction count in judging a slip, and a little word such as "please" can be the known word. "Straße" isn't a to z, though it's the same word as "STRASSE".
- If a question is a lesson's but for slips, or for slips and one new subject, each blank that has a slip takes the asker's words.
- A question is overheard, and quoted by `/why`, as it was typed. `/why` says that a slip in a blank was copied, and that the robot was "taking the question for one that it knew" if it would otherwise have repeated that sentence word for word.

### Training and the correction
- Teaching, `/forget`, `/demos`, `/reroll`, `/pin`, `/unpin`, `/correct` and `/uncorrect` retrain all of the successors.
- The limit of 50,000 is on the number of successors times the conversations that each is allowed, even if they have nobody to overhear. Any other refusal comes before that one.
- The correction takes the place of its robot's last demonstration, and each later robot is asked its question with a chance of three in four.
- While the player has no lessons there are no visitors, so not even a correction is passed on. `/train` is refused, and `/lessons` says that a successor with no correction "overheard nothing".

### Pins
- A pin belongs to a question, so any lesson with that question can unpin it, and it outlasts renumbering and overruling. It goes silently with the last such lesson, and teaching that again doesn't bring it back.
- Pinned questions are worded and ordered as `/inspect` lists them. `/why`, `/history` and `/lessons` treat them as ordinary conversations.
- `/pin` and `/unpin` refuse a bad number, then a question that's already as asked, then a fourth pin, and then a pin that leaves no room for other visitors. That room is needed even before there are successors.

### Losses, `/why` and the inspector
- A sentence that several of the player's lessons have word for word is one sentence, whatever its blanks. It's shown as the first of them shows it, even if that's overruled, and the correction counts as the last. Sentences that are shown alike, as "The ___ is upstairs.", are lost together.
- A sentence isn't lost while the successor has it by way of another lesson's blank. A loss is reported once, unless the correction brings the sentence back. It isn't reported if the sentence is only in lessons that the player's later lessons overrule, but it is if the correction overrules them.
- `/why` explains what the chosen robot says now to the last question, even if another robot was asked it.
- `/inspect` lists the last of the player's lessons for each question, in the lessons' order. The correction is never the standard, even for Robot 1. Unless a lesson is kept, it names the latest earlier robot that kept it, if any did.
- Two replies can share a sentence that has no words. So "Shoo. :)" has drifted from "Good day. :)", and so has "Shoo. ?!"
- `/inspect` and `/scores` are refused if the player has no lessons, even if there's a correction, but a bad number is refused first.
