# The Robot Trains Its Replacement

This is a terminal game about what gets lost when knowledge is passed on by imitation. You teach a robot receptionist how to answer visitors, and then talk to successors who each learned only by overhearing the one before. Rare courtesies vanish, odd habits harden into policy, and it can all be traced back to something you said.

## How to play
Build the game, and start it:

    stet build
    tmp/main

Type `QUESTION => REPLY` to teach Robot 1 a lesson. A line that starts with `/` is a command, and any other line is said to the robot. Here is a short game to type:

    Where is the cafe? => The cafe is down the hall. Mind the goose.
    Achoo! => Bless you.
    Where is the gym?
    /demos 2
    /train 3
    /all Achoo!
    /why
    /correct Bless you.

After its welcome, the game prints this:

    Robot 1 learns lesson 1.
    Robot 1 learns lesson 2.
    Robot 1: The gym is down the hall. Mind the goose.
    Each successor overhears 2 conversations.
    Robot 2 overhears 2 conversations, and replaces Robot 1.
    Robot 3 overhears 2 conversations, and replaces Robot 2.
      lost: "Bless you."
      new habit: on hearing "where", say "Mind the goose."
    Robot 4 overhears 2 conversations, and replaces Robot 3.
    You're talking to Robot 4.
    Robot 1: Bless you.
    Robot 2: Bless you.
    Robot 3: The cafe is down the hall. Mind the goose.
    Robot 4: The cafe is down the hall. Mind the goose.
    You: Achoo!
    Robot 4: The cafe is down the hall. Mind the goose.
    Where "The cafe is down the hall." came from:
      Your lesson 1: Where is the cafe? => The cafe is down the hall. Mind the goose.
      Robot 1 said it when asked "Where is the cafe? Achoo!", going by "where", "cafe", "is".
      Robots 2 to 3 repeated that word for word.
      Robot 4 said it to you, going by "achoo".
    Where "Mind the goose." came from:
      Your lesson 1: Where is the cafe? => The cafe is down the hall. Mind the goose.
      Robot 1 said it when asked "Where is the cafe? Achoo!", since it came with the answer.
      Robots 2 to 3 repeated that word for word.
      Robot 4 said it to you, since it came with the answer.
    You slip Robot 4 a note: Achoo! => Bless you.
      Robot 4: Bless you.

Robot 1 had never heard of the gym, so it adapted your lesson about the cafe. `/demos 2` let each successor overhear just two conversations, so Robot 3 never heard anyone say "Bless you." `/all` put the question to every robot, and `/why` traced the last robot's reply back to your first lesson. `/correct` then spent your one correction on that robot. You can take it back with `/uncorrect`, and spend it somewhere else.

For a longer game, start again with `/samples`, which teaches ten ready-made lessons. Type `/train`, and ask "Where is the toilet?" Robot 6 will tell you "The toilet is down the hall. Mind the goose. Sign here." `/talk 4` switches to Robot 4, `/lessons` shows what it overheard, and `/help` lists the other commands.

Nothing is saved, but the same lines always give the same game. So you can keep yours in a file, and play on with `cat game.txt - | tmp/main`.

## How a robot learns
A robot repeats a lesson's reply when it's asked that lesson's question, whatever the capitals and punctuation. If two lessons give different replies to one question, the later one wins. For a new question, the robot imitates the closest lesson, using what it has worked out. `/mind` shows what that is.

- **Some words matter.** A word calls for a reply if it's common in that reply's questions and rare in the others'. Every robot is born with a list of *little words*, such as "the" and "is", which count for less.
- **Copied words become blanks.** The cafe lesson teaches "The ___ is down the hall." The words of one blank are a *subject*. If you ask a lesson's question with one new subject, just that blank changes. A word stops being a blank if different questions for that reply all have it.
- **Courtesies become habits.** A sentence that comes along with an answer, such as "Mind the goose.", is a *courtesy*. One that's heard twice gets attached to whichever word best foretells it, even "the". If the commonest is heard three times, and in half of the lessons, it becomes policy.

At each handover, visitors ask your questions, sometimes with their subjects swapped or two run together. They don't care what the robot has forgotten, so it may have to bluff in front of its successor. The successor hears three conversations for every two lessons of yours, or as many as you set by `/demos`, and that's all it has to go on.

`/train` and `/history` report a sentence as lost when the successor's lessons have neither it nor a sentence that came from it.

## The inspector, and pins
`/inspect` asks the robot each of your questions, and `/inspect N` asks Robot N. A reply is `kept` if it's your lesson's, word for word, whatever the capitals and punctuation. Otherwise it has `drifted` if the two share a sentence, and is `lost` if they don't. A robot passes if it keeps at least half, and `/scores` shows how every robot does.

`/pin N` has the question of your lesson N asked at every handover, so that its answer is never lost, and `/unpin N` takes that back. You can pin three questions. Each takes the place of another visitor, so saving one lesson may cost you another.

**Here is a challenge.** Start a new game with `/samples` and `/train 10`. Robot 11 fails its inspection, without keeping a single lesson. Make it pass by pins alone. It can be done.

## Slips of the finger
If you teach `Hello => Good day.` and then type "Helo", the robot says "Good day." It chooses its reply as if you had spelled the word right, and doesn't mention it. Whatever their capitals and the punctuation around them, a word is a slip for a known word when all of these hold:
- Both have only the letters a to z.
- The word that you typed is nowhere in that robot's lessons, and isn't a little word.
- The known word is in one of that robot's lessons' questions, and has at least five letters.
- They differ by one letter added, dropped or changed, or by two neighbouring letters changing places.
- No other known word fits in this way.

Each word is judged alone, and the inspector and visitors are forgiven just as you are. A robot goes by its own lessons, so a successor that never heard "Hello" makes nothing of "Helo".

## Limits that you may meet
### Subjects
- A question that differs from its lesson's by more than one subject is guessed at. After `Is the cafe open? => Yes, the cafe is open.`, "Is the gym open now?" gets "Yes, the cafe is gym open now."
- A robot chooses its lesson by shared words, and doesn't prefer one that differs by just a subject. So a successor may imitate a garbled conversation, though it has also heard a better one.
- Brackets and quotes around part of a subject belong to it, so "Jo (Accounts)" comes and goes whole. But in a lesson, a closing mark ends a blank, so `"Blue" room` and `Tom "Tiny" Jones` are two blanks each. After `Where is the "Blue" room? => The "Blue" room is upstairs.`, "Where is the gym?" gets `The "gym" room is upstairs.`

### Names
- In a lesson's question, the only little words that can be names, and so make blanks, are "A", "May" and "Will". They need a capital, they can't be a sentence's first word, and the question can't be all capitals. So "Where is gate A?" has such a name, but "Will is expecting me." and "WHERE IS GATE A?" don't.
- Any such capital counts, so "Hello, May I park?" has a name. The name makes a blank wherever the reply has it with a capital, even in `Where is gate A? => A porter knows.`
- A robot that's guessing only puts one of those names in a blank that had it before. It also splits a name from the word in front of it, so "Where's gate A?" can get "A is upstairs."

### Punctuation
- "%" is punctuation, so "10%" is the same word as "10". After `Can I get 10% off? => Yes, 10% is fine.`, "Can I get £7 off?" gets "Yes, £7% is fine."
- Robots know only a few abbreviations, such as "Dr." and "p.m." Others, such as "Rev." and "Sgt.", end a sentence. With the samples, a visitor for Rev. Green is told "Rev will be right down."
- A single capital and a full stop, other than "I.", is an initial if the next word starts with a capital, and it ends neither a sentence nor a name. That keeps "Mr. A. Smith" whole, but "Go to gate B. Hurry." counts as one sentence too. Initials need a space between them, so "J.K." ends a sentence.

### Slips
- A robot can't tell a slip from a new word that looks like one, so a word that fills a blank is spelled as it was typed. If it only knows Maria, it still says "Mario will be right down.", but it also sends you to the "libary".
- A slip for a little word can join a subject, so "Where is the gym pleese?" gets "The gym pleese is down the hall."
- A lesson, a correction or a pin has its question as you typed it. So `/correct REPLY` after a mistyped question corrects that spelling alone, and `Helo => Come again?` doesn't conflict with `Hello => Good day.`

### Large games
- The successors can overhear 50,000 conversations in all, and a line that would allow them more is refused.
- A very large `/demos` can make successors treat subjects as fixed words. They then answer with an old subject in place of yours.
- Thousands of lessons load slowly, and inspecting tens of thousands of robots can be slow.

## What is proved, and what is only tested
What is proved holds for every game, and `stet prove --thorough` checks it. What is only tested has been tried on examples and generated games, which `stet test --thorough --scripts` runs.

Some jobs are only tested, whichever rule relies on them:
- The proofs start from a command, so reading the line that you type is only tested.
- They take on trust which spellings are the same word, which words are little, what counts as punctuation, and which marks end a sentence.
- They don't say which blanks, rules and habits a robot finds, which lesson it imitates, or that a robot with lessons has a reply to your new question. That it has one for a visitor is checked on every call.
- They don't cover what's printed, such as the chosen robot's reply or which refusal you get, except where a rule below says so.
- They say what's true once a command has finished, and not that the game never crashes or hangs. Training is timed on several kinds of lesson, with a teacher that has heard 25,000 conversations.

The numbers below are those of the rules in NOTES.md.

1. **A successor knows only what it heard.** It's proved that its lessons are those conversations, word for word, and nothing else but a correction that was meant for it. All that it works out comes from those lessons, and their sentences end just where the punctuation shows. It's only tested that a new Robot 1 taught from its `/lessons` is the same robot.
2. **It hears what its predecessor really says.** It's proved that each reply is the predecessor's own answer, and that there are no more of them than the limit, which is your last accepted `/demos` if you gave one. The size of the usual limit is only tested.
3. **A robot repeats its lessons.** It's proved that a robot that's asked one of its own lessons gives that lesson's reply, unless a later lesson contradicts it. Robot 1's lessons are those that you taught or loaded and haven't had it forget, and any correction to it. Which samples `/samples` loads is only tested.
4. **Every reply can be traced.** These things are proved:
   - Each word that a robot says is in your lessons, your correction or the question, apart from capitals, the punctuation around it, and how an accent or an apostrophe was typed. A change of capitals is checked on every call, and skipped if it would make another word.
   - Each sentence of a reply comes from a sentence in the robot's lessons, and has only that sentence's words and the asker's, as they were typed. Following those sentences back always ends at one of yours.
   - Each story in `/why` starts by quoting your lesson of that number, or your correction and the robot that got it. It then goes one robot at a time. Each step is that robot's real answer, and each but the last is a conversation that the next robot heard and drew on. A sentence that's said to be repeated word for word is unchanged.
   - A visitor's words are all from the lessons or the correction that the visitor is credited to.

   The wording of the steps in `/why` is only tested. So are the reasons that they give, such as a habit, and that no step is left out when they're printed.
5. **There is one correction.** It's proved that it goes to the robot that you're talking to, and that a second one is refused until you take it back. That robot gives its reply to its question, spelled as you typed it, whatever else it learns. Giving it or taking it back changes no earlier robot. It's only tested that it reaches the next robot, in place of the last visitor, and that taking it back restores the later robots.
6. **Chatting teaches nothing.** It's proved that only teaching, `/samples`, `/forget`, `/correct`, `/uncorrect`, `/pin`, `/unpin`, `/demos` and `/reroll` can change a robot. `/train` adds robots, and leaves the others as they were. A reply depends on nothing that was said in earlier chat.
7. **Replies don't snowball.** It's proved that, in any generation, a sentence is at most 20 words longer than twice the longest question or sentence that you typed. How many sentences a reply has is only tested.
8. **A new subject changes just its own blank.** This is only tested, and so is its being said as it was asked, even if it looks like a slip or has brackets or quotes. Robot 1 is tried on generated lessons, and successors on a few questions. Three generations are checked for pairs of marks that have been split.
9. **Conversations are limited.** It's proved that the successors have never overheard more than 50,000 in all. A lesson, `/samples`, `/demos` or `/train` is refused if it would allow more. Otherwise it's accepted, except for a `/train` with nothing to pass on, or a `/demos` that's above 50,000 or leaves no room beside the pins. A refused command of any kind changes nothing.
10. **A pinned answer is never lost.** It's proved that every successor gives exactly its predecessor's reply to a pinned question, unless it got the correction to that question. There are at most three pins, and they always leave room for another visitor. Within those limits you can pin any of your questions, once, and you can always unpin it. A pin stays until you unpin it or forget the last lesson with its question. Only the first visitors make way for pins, and never the last. The pinned questions' wording and order are only tested.
11. **The inspector is fair.** It's proved that each reply that it marks is that robot's own answer to your lesson's question, and is marked `kept`, `drifted` or `lost` as described above. `/inspect` and `/scores` change nothing. Which robot and lessons are inspected is only tested, and so are "last kept by" and the scores.
12. **Pins can be taken back.** It's proved that `/pin` and `/unpin` leave your lessons, your correction, your `/demos`, your rerolls and the number of robots alone. Two games that agree on those, and have no pins, have the same robots.
13. **Slips are forgiven.** It's proved that a robot reads a word as a known word exactly when the five conditions under "Slips of the finger" hold, and leaves every other word alone. It draws on the same sentences of its lessons, for the same reasons, as if you had typed what it read, except that one that it would have repeated may be changed. A question with no slip is answered just as it's spelled. It's only tested that just the words in blanks differ, and that those are the asker's and not the lesson's.
14. **A robot forgives by its own lessons.** It's proved that those five conditions are judged on its own lessons, so it never reads a slip as a word that isn't in their questions.
15. **What's reported lost is gone.** It's only tested that the successor's lessons don't have it, and that the reports agree with a simple model.

## Finding your way in the code
The modules are in src/, and each begins by saying what it's for.

| To see how | Read |
|-|-|
| a typed line is carried out | main, commands, session, samples |
| text is taken apart | words, spans, names, lessons |
| a robot learns | blanks, patterns, rules, habits |
| it chooses a reply | robot, slips, recall |
| it fills that reply's blanks | swaps, guesses, grafting, pairs |
| successors are trained | lineage, visitors, promises |
| the player looks into them | reports, explaining, tracing, history, losses, inspector |

A module's tests are in the .tests file with its name. Four subjects that span several modules have their own test files: corrections, pins, limit and forgiving. game_model and pin_model play generated games against slow models, and helpers, forms and moves hold what the tests share. The scripts in test/ play the largest games on the built program.
