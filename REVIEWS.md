# Reviews
The three bugs below have been fixed, and so have questions 1, 2 and 7. The owner has said that the other questions stand as built.

## 2027-01-07, at d8035f7
### What was tried
- The 24 given cases, and README.md's first game. All print what they should.
- 2,500 random games with odd punctuation, initials, pins, corrections and rerolls. A robot's `/lessons` were taught to a new Robot 1 in the program from before slips (16bfcc3), which was asked the same questions with their slips mended by a separate model. All 28,766 replies agreed, 5,802 of them to questions with slips, and nothing crashed.
- By hand: slips in mixed capitals, slips in corrections, huge numbers, a byte order mark, CRLF, bad UTF-8, a 50 MB line, slow input through a pipe, and the game piped into itself.
- Games of up to 3,000 lessons, and games at the limit of 50,000 conversations.

No reply broke a rule. There's one bug, and it's about time.

### Bug: with a large `/demos`, training a second successor takes minutes
    { seq 100 | sed 's/.*/Can I leave a box& for Clerk&? => I will take the box& to Clerk&./'
      printf '/demos 25000\n/train 2\n'; } | tmp/main

**Right:** a few seconds. The game allows these 50,000 conversations. With the same lessons, it gets through about as many in 3.7 s by `/train 333`, and in 2.5 s by `/demos 50000` and `/train 1`.

**Seen:** `/train 2` took 234 s. With `/demos 12500` it took 76 s, and with `/demos 6250` 20 s. A later line that retrains, such as `/pin 1`, takes about as long again. More varied lessons are slow too: at `/demos 25000`, 30 of them took 20 s and 100 took 96 s, with other games running beside them. It's older than slips, since 16bfcc3 takes 16 s at `/demos 6250`.

### For the owner to decide
None of these breaks the ticket or NOTES.md, but each could mislead or annoy a player.

1. **`/why` can credit a word to a lesson that doesn't have it.** Type `/samples`, `Is Marcel in? => Marcel is out.`, `/reroll`, `/train 2`, `Is Marcel in?` and `/why`. Robot 3 says "Parcel is out.", and `/why` says `It copied "Parcel" from that visitor, whose words are from your lesson 11.` Neither that visitor nor lesson 11 said "parcel". It's from lesson 5, which the story never names. The ticket says that nothing announces a slip, but SPEC.md says that any strange reply can be traced, and here the player mistyped nothing. Should `/why` name the lesson that the word is from?
2. **A new name can be taken for a slip,** which is NOTES.md's open question. The samples are enough: "I'm here to see Marcel." gets "Parcel will be right down.", and "I have a parcel for Mr Fitch." gets "I will take the parcel to Mr Finch." Should names be spared?
3. **A slip can waste the one correction.** Type `/samples`, `/train`, `/talk 4`, `When do you clsoe?` and `/correct We close at six.` Robots 4 and 5 are shown giving the new reply, but both still answer "When do you close?" with "Close will be right down." The ticket says that a correction keeps its question as typed. Should `/correct REPLY` warn of a slip?
4. **Two gaps that README.md and NOTES.md name garble ordinary questions.** After `I am here to see Sam. => Sam will be right down.`, "I am here to see J.K. Rowling." gets "J.K will be right down." After `Is the cafe open? => Yes, the cafe is open.`, "Is the gym open now?" gets "Yes, the cafe is gym open now." Are those acceptable from Robot 1?
5. **A long saved game is slow to load,** though no one line is. A file of 3,000 lessons takes 30 s, and 300 lessons after `/samples` and `/train` take 35 s. Do games of that size matter?

## 2027-01-07, a second look, at 11b387e
### What was tried
The review above was mostly about slips, so this one looked at blanks and at what the reports print.
- 2,000 random games with pins, corrections, `/forget`, `/demos` and rerolls. Half had everyday lessons that share sentences, and half had odd text, some of it like the game's own output. Nothing crashed, and these all held:
  - `/inspect` and `/scores` agreed with a separate tally of what's kept, pinned and "last kept by", in 32,309 marks. The tally didn't tell `drifted` from `lost`.
  - Pinned questions came first in `/lessons`, in the right wording and order.
  - Each of 5,911 successors had the same `/mind` and replies as a new Robot 1 taught its `/lessons`.
  - None of 62,619 stories in `/why` skipped or repeated a robot.
- In the everyday games, `/history`'s losses against what the robots still say. That found bug 1.
- By hand: new subjects with brackets, quotes, signs, titles, single letters and names that are little words.
- The reports on games of several shapes at the limit of 50,000 conversations.

There are two bugs. Neither loses data.

### Bug 1: `/train` and `/history` report a sentence as lost when it isn't
    Hello => Please take a seat.
    Can I take a seat? => Please take a seat.
    /train 1

**Right:** no `lost:` line. `/help` says that `/history` shows "what was lost", and the only sentence in this game was passed on. It's the reply in all three of Robot 2's `/lessons`, it's in its `/mind`, and `/inspect` says "2 kept, 0 drifted, 0 lost."

**Seen:** `/train 1` and `/history` both print `lost: "Please take a seat."` With `Can I wait?` as the second question, nothing is reported.

### Bug 2: swapping a subject leaves half of a pair of brackets or quotes
Type `/samples`, and ask Robot 1:

| Question | Right | Seen |
|-|-|-|
| `I have a meeting with Jo (Accounts).` | `Jo (Accounts) will be right down.` | `Jo (Accounts will be right down.` |
| `Where is the "Blue" room?` | `The "Blue" room is down the hall. Mind the goose.` | `The Blue" room is down the hall. Mind the goose.` |

By NOTES.md each of these is one subject, and rule 8 says that it's swapped into the reply. Dropping both marks would be fair too, as happens to `"Blue Room"`, but no owner would want just one.

Half a pair can also stay behind. In a new game, after `I have a parcel for Jo (Accounts). => I will take it to Jo (Accounts).`, `I have a parcel for Sam.` gets `I will take it to Sam).` It should get `I will take it to Sam.`

### For the owner to decide
These follow from rules or gaps that NOTES.md or README.md gives, but each could mislead or annoy a player. The numbers go on from the list above.

6. **"%" counts as punctuation, so amounts change their meaning.** After `Can I get £5 off? => Yes, £5 is fine.`, "Can I get 10% off?" gets "Yes, 10 is fine." After `Can I get 10% off? => Yes, 10% is fine.`, "Can I get £7 off?" gets "Yes, £7% is fine." A lesson for "Can I get 10 off?" overrules that one. Should a "%" after a digit be part of the word, like the "#" of "C#"?
7. **A name that's also a little word is missed.** After `Where is gate A? => Gate A is upstairs.`, "Where is gate C?" gets "Gate A is upstairs.", and "Where is gate 5?" gets "Gate 5 A is upstairs." Both are right if the lesson has gate B. After `Is Will in? => Will is out.`, "Is Sam in?" gets "Will is out." After `Sam is expecting me. => I will call Sam.`, "Will Smith is expecting me." gets "I will call Smith." Should such names count, as "May" does in "Is May free?"
8. **A title that isn't in NOTES.md's list loses the name.** With the samples, "I'm here to see Rev. Green." gets "Rev will be right down. Please take a seat." The same goes for "Sgt." and "Capt." Should the list be longer?
9. **A robot can say a sentence twice running.** Teach `Hello => Good morning! How can I help?`, `Nice day, isn't it? => It is. Have a nice day.` and `Where is the gym? => The gym is upstairs. Have a nice day.`, and type `/train 2`. "Hello" gets "It is. Have a nice day. Have a nice day." Is that welcome drift?
10. **The inspector is slow on the longest line of robots.** With 100 lessons and `/demos 1`, `/train 50000` takes 3 to 6 s, and then `/inspect` or `/scores` takes 40 to 60 s. With just the samples, all of that takes 9 s. Do games of that size matter?
