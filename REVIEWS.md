# Reviews

## 2027-01-07, at d8035f7
### What was tried
- The 24 given cases, and README.md's first game. All print what they should.
- 2,500 random games with odd punctuation, initials, pins, corrections and rerolls. A robot's `/lessons` were taught to a new Robot 1 in the program from before slips (16bfcc3), which was asked the same questions with their slips mended by a separate model. All 28,766 replies agreed, 5,802 of them to questions with slips, and nothing crashed.
- By hand: slips in mixed capitals, slips in corrections, huge numbers, a byte order mark, CRLF, bad UTF-8, a 50 MB line, slow input through a pipe, and the game piped into itself.
- Games of up to 3,000 lessons, and games at the limit of 50,000 conversations.

No reply broke a rule. There's one bug, and it's about time.

### Bug: with a large `/demos`, training a second successor takes minutes
    { seq 100 | sed 's/.*/Can I leave a box& for Clerk&? => I will take the box& to Clerk&./'
      printf '/demos 25000\n/train 2\n'; } | tmp/main

**Right:** a few seconds. The game allows these 50,000 conversations. With the same lessons, it gets through about as many in 3.7 s by `/train 333`, and in 2.5 s by `/demos 50000` and `/train 1`.

**Seen:** `/train 2` took 234 s. With `/demos 12500` it took 76 s, and with `/demos 6250` 20 s. A later line that retrains, such as `/pin 1`, takes about as long again. More varied lessons are slow too: at `/demos 25000`, 30 of them took 20 s and 100 took 96 s, with other games running beside them. It's older than slips, since 16bfcc3 takes 16 s at `/demos 6250`.

### For the owner to decide
None of these breaks the ticket or NOTES.md, but each could mislead or annoy a player.

1. **`/why` can credit a word to a lesson that doesn't have it.** Type `/samples`, `Is Marcel in? => Marcel is out.`, `/reroll`, `/train 2`, `Is Marcel in?` and `/why`. Robot 3 says "Parcel is out.", and `/why` says `It copied "Parcel" from that visitor, whose words are from your lesson 11.` Neither that visitor nor lesson 11 said "parcel". It's from lesson 5, which the story never names. The ticket says that nothing announces a slip, but SPEC.md says that any strange reply can be traced, and here the player mistyped nothing. Should `/why` name the lesson that the word is from?
2. **A new name can be taken for a slip,** which is NOTES.md's open question. The samples are enough: "I'm here to see Marcel." gets "Parcel will be right down.", and "I have a parcel for Mr Fitch." gets "I will take the parcel to Mr Finch." Should names be spared?
3. **A slip can waste the one correction.** Type `/samples`, `/train`, `/talk 4`, `When do you clsoe?` and `/correct We close at six.` Robots 4 and 5 are shown giving the new reply, but both still answer "When do you close?" with "Close will be right down." The ticket says that a correction keeps its question as typed. Should `/correct REPLY` warn of a slip?
4. **Two gaps that README.md and NOTES.md name garble ordinary questions.** After `I am here to see Sam. => Sam will be right down.`, "I am here to see J.K. Rowling." gets "J.K will be right down." After `Is the cafe open? => Yes, the cafe is open.`, "Is the gym open now?" gets "Yes, the cafe is gym open now." Are those acceptable from Robot 1?
5. **A long saved game is slow to load,** though no one line is. A file of 3,000 lessons takes 30 s, and 300 lessons after `/samples` and `/train` take 35 s. Do games of that size matter?
