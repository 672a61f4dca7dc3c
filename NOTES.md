# Notes

## Open questions about the spec
- **Who asks the questions in a demonstration?** Here visitors do, and they go on asking variations of the player's sample questions whatever the robots have forgotten. So a robot has to bluff in front of its successor.
- **Is "one corrective lesson" one for each robot, or one in all?** Here it's one in all. The player may take it back and spend it somewhere else.
- **When do lessons conflict?** Here it's when they give different replies to the same words, whatever the capitals and punctuation. The later lesson wins.

## Rules that must always hold
1. A successor knows only the demonstrations that it heard, and my correction if I gave it one.
2. What a successor hears is what the robot before it really says, in no more conversations than the limit.
3. A robot that's asked a question from its own lessons gives that lesson's reply, unless they conflict.
4. Every sentence that a robot says can be traced, a generation at a time, to something that I taught. No robot makes up a word.
5. There's at most one correction. The robot that gets it obeys it, and earlier robots don't change.
6. Chatting with a robot teaches it nothing.
