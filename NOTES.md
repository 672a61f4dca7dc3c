# Notes

## Open questions about the spec
- **Is a slip for a little word part of a subject?** Here it is, since rule 8 goes by what was typed. A robot that knows "shall" and "please" gets "Where is the main hall?" right, but answers "Where is the gym pleese?" with "The gym pleese is down the hall.", as one that doesn't know "please" does.
- **Is `"Blue" room` one subject in a lesson?** Here it's two, since a closing mark ends a blank, as it always has. After `Where is the "Blue" room? => The "Blue" room is upstairs.`, "Where is the gym?" gets `The "gym" room is upstairs.` As a new subject it's one.

## Rules that must always hold
1. A successor knows only the demonstrations that it heard, and my correction if I gave it one. It's the same as a new Robot 1 that's taught its `/lessons` line for line, initials and signs included.
2. What a successor hears is what the robot before it really says, in no more conversations than the limit.
3. A robot that's asked a question from its own lessons gives that lesson's reply, unless they conflict.
4. Every sentence that a robot says can be traced, a generation at a time, to something that I taught. No robot makes up a word.
5. There's at most one correction. The robot that gets it obeys it, and earlier robots don't change.
6. Chatting with a robot, or looking into it, teaches it nothing. Training a successor changes no existing robot.
7. Replies don't snowball. However many generations there are, no sentence is more than 20 words longer than twice the longest question or sentence that I typed.
8. Swapping one subject in a lesson's question swaps just that subject in its reply, whenever the robot answers from that lesson and has room. A subject is the words of one blank. The new one is said as it was asked, even if it looks like a slip, and never with half of a pair of brackets or quotes.
9. The successors never overhear more than 50,000 conversations in all, and a refused line changes nothing.
10. A pinned answer is never lost. Every successor answers a pinned question exactly as its predecessor does, unless it's the robot that got my correction to that question.
11. Each reply that the inspector shows is what that robot says when I ask it myself, and the marks and scores follow from those replies.
12. Once every pin is taken back, the robots are those that the same lessons and settings give without pins.
13. A robot chooses its reply as it would with each slip spelled right, but a word that fills a blank is spelled as it was typed, whoever asks. Forgiving changes no reply to a question that has no slip.
14. What a robot forgives depends on its own lessons alone. A successor doesn't recognize a word that it never heard.
15. Nothing is reported lost that the successor's lessons still have.

## Other rules
- Visitors ask variations of the player's questions, whatever the robots have forgotten. So a robot has to bluff in front of its successor.
- Lessons conflict when they give different replies to the same words, whatever the capitals and punctuation. The later lesson wins.
- A lesson's question needs at least one word, and its reply can't be blank. The first `=>` divides them, so a question that has one, as after `/all`, can't be corrected.
- `/teach QUESTION => REPLY` teaches a lesson too, which is the way to teach a question that starts with `/`.
- A robot is born with a short list of little English words, such as "the" and "is". They count for less in choosing a reply, and fill a blank only as part of a swapped subject, or as a name that the blank had before.
- In a lesson's question that isn't all capitals, "A", "May" and "Will" are names if they have a capital and don't start a sentence. Such a name makes a blank wherever the reply has it with a capital, except that an initial "A." doesn't make one of an "A" that starts a sentence. It still counts for less in choosing a reply.
- A word is a slip for a known word if both have only the letters a to z, and they differ by one letter added, dropped or changed, or by two neighbours changing places. The asked word can't be a little word, or be anywhere in the robot's lessons. The known word has at least five letters, is in one of its lessons' questions, and is the only one that fits. Each word is judged alone.
- Overruled lessons and the robot's correction count in judging a slip, and a little word such as "please" can be the known word. "Straße" isn't a to z, though it's the same word as "STRASSE".
- If a question is a lesson's but for slips, or for slips and one new subject, each blank that has a slip takes the asker's words. A lesson that's repeated in this way gets no habits.
- Nothing announces a slip. Lessons, corrections, pins and overheard questions stay as they were typed. `/why` quotes a question as it was asked. It says that a slip in a blank was copied, and that the robot was "taking the question for one that it knew" if it would otherwise have repeated that sentence word for word.
- A robot guesses when a question differs from its lesson's by more than one blank's words, so "Is the gym open now?" gets "Yes, the cafe is gym open now." It also guesses when the word that changes isn't a blank, as "cafe" isn't in `Is the cafe open? => Yes, it is open.`, or in two lessons that both have it.
- A robot chooses its lesson by shared words, and doesn't prefer one that the question is a swap of. So a successor may answer "Is the gym open?" from a garbled reply to two questions run together, though it has also heard "Is the cafe open?"
- A swapped subject stays inside one sentence, and doesn't end in a little word unless that's written as a name, such as "May". At either end of a question it also has no comma, colon or semicolon, and no little words but "of", "from", "and", "&", those like "the" or "my", and those like "in" or "at" that don't follow a name. One that starts the question drops its "a" or "the" if the reply has its own.
- At the end of a question, "the man in black", "Sam from Acme" and "the manager at two" are each one subject. "Sam at two" and "Sam in Accounts" aren't, so Sam is the one who'll be right down.
- A pair of brackets or quotes belongs to a subject if either mark is inside it, as in "Jo (Accounts)" or "friend(s)". Both marks come with a new subject, in a reply or a visitor's question, and both go with an old one, as they do from a blank in `/mind` and `/history`. A pair around a whole subject, or a lone mark at either end of one, stays in its own sentence and isn't copied.
- A pair that runs past a new subject is closed at its end, so "Al (Sales, floor 2)" can give "Al (Sales)", unless the old subject left the same pair open. An old pair stays, around the new subject, if its far mark stands alone or is inside a word. A stop just inside a pair, as in `Jo "Tiny."`, is the sentence's unless another follows or it's an abbreviation's.
- A word that's added between two blanks goes with the first that it can end. Blanks that overlap, such as "Dr Lee" and "Lee", are swapped together if the change is inside both.
- The full stop of Dr., Mr., Mrs., Ms., Mx., Prof., St., e.g., i.e., a.m. or p.m. doesn't end a sentence, except that of "a.m." or "p.m." before a capital, with no comma, colon or semicolon between.
- A single capital letter with just a full stop after it, other than "I.", is an initial when the next word starts with a capital. An initial ends neither a sentence nor a name, keeps its capital in a blank, and isn't a little word even if it's "A."
- A robot shows each sentence break, by punctuating a new reply so that its breaks can be read back. It adds a missing full stop between sentences, or "..." where that would look like an abbreviation's or an initial's, and drops one that a blank has left in mid-sentence.
- A "-" that starts a word and comes directly before a digit is part of the word, even inside brackets. So is a "#" directly after a letter. A blank drops a "-" or "#" of its own that would become part of the word that fills it.
- A word that fills a blank takes the blank's capital, unless that would make it another word, as with "ılık".
- A lesson whose reply differs from the last one to its question still shows in `/lessons`, but plays no part in rules or habits.
- Sentences that differ only in their final full stops count as one in rules and habits, and `/mind` and `/history` show them with one. Any other difference, even a capital, makes them two.
- Habits and policy only affect new questions, never a lesson that's repeated. A robot has one policy at most.
- Habits can lengthen a reply to three sentences. Past that, they crowd out its other courtesies.
- Blanks can lengthen a sentence until it's 20 words longer than the question. Past that, a blank takes just the last words of what it's offered, down to as many as it had, less any punctuation that stands alone in front of them. Below that, subjects that share a word can stutter, as in "the big big meeting room".
- A robot that recognizes no word uses the kind of reply that it heard most. A blank that nothing fits keeps its old words.
- Teaching, `/forget`, `/demos`, `/reroll`, `/pin`, `/unpin`, `/correct` and `/uncorrect` retrain all of the successors. Lessons always go to Robot 1, whichever robot the player is talking to.
- A `/train`, `/demos`, `/samples` or lesson is refused if the number of successors times the conversations that each is allowed would pass 50,000, even if they have nobody to overhear. So is `/demos` above 50,000. Any other refusal comes first.
- `/samples` skips any question that the player has already taught.
- There's one correction in all, and not one for each robot. The player may take it back and spend it somewhere else.
- A correction isn't passed on while Robot 1 has no lessons, since there are no visitors. `/train` is refused, and any successors hear nothing.
- The correction outranks its robot's other lessons. It takes the place of that robot's last demonstration, and each later robot is asked its question with a chance of three in four.
- `/lessons` says that a successor "overheard nothing" if it has no lessons and no correction.
- A sentence that several of the player's lessons have word for word, apart from its final full stops, is one sentence whatever its blanks. It's shown as the first of them shows it, even if that's overruled, and the correction counts as the last. Sentences that are shown alike, as "The ___ is upstairs.", are lost together.
- A sentence isn't lost while the successor's lessons have it word for word, even by way of another lesson's blank, or have a sentence that came from it. It's reported once, unless the correction brings it back.
- `/train` and `/history` don't report a sentence as lost if it's only in lessons that the player's later lessons overrule. One that a correction overrules is reported.
- `/why` explains what the chosen robot says now to the last question, even if another robot was asked it.
- `/inspect` lists the last of the player's lessons for each question, in the lessons' order. The correction is never the standard, even for Robot 1.
- A reply is `kept` if it has the lesson's words in order, `drifted` if it otherwise shares a sentence with the lesson's, and `lost` if not. Words are compared as a question's are, so capitals and the punctuation around them don't count, but "don't" isn't "dont".
- Two replies can share a sentence that has no words. So "Shoo. :)" has drifted from "Good day. :)", and so has "Shoo. ?!"
- Unless a lesson is kept, `/inspect` names the latest earlier robot that kept it, if any did. A robot passes if it keeps at least half of those listed, and `/scores` prints just that verdict for each robot.
- `/inspect` and `/scores` change nothing, even the chosen robot or the last question. They're refused if the player has no lessons, even if there's a correction, but a bad number is refused first.
- A pin belongs to a question, so any lesson with that question can unpin it, and it outlasts renumbering and overruling. It goes silently when the last remaining lesson with that question is forgotten, and teaching it again doesn't bring it back.
- Pinned questions take the places of each successor's first visitors, worded and ordered as `/inspect` lists them. The other visitors and the correction's place are as they would have been. `/why`, `/history` and `/lessons` treat them as ordinary conversations.
- `/pin` and `/unpin` refuse a bad number, then a question that's already as asked, then a fourth pin, and then a pin that leaves no room for other visitors. Each successor must be allowed more conversations than there are pins, even before there are successors, and that refuses `/demos` too.
- A blank line is ignored, a line that isn't UTF-8 is refused, and control characters become U+FFFD.
