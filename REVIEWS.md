# Reviews

## 2027-01-09, at fe56b4d
I read the server, the page and the claims. Then I played the built server in Chromium, 360, 390 and 1,280 wide, and ran scenes with a known deal. I tried:
- odd text in notes, ends and invitation codes, and a name of 100 characters
- filling in before and after typing, with Back, a reload, a second tab, a second game, slow requests and an outage
- double clicks, two rematches at once, a restart in mid-game, abandoning while the partner types, a stranger, and an admin inviting or deleting a member
- a miss of 154 pebbles, a target of 9,999 and 1, and a full chat
- watching the partner's connection during a press of "Fill in", on which nothing arrived

I found one bug.

### Bug: "Fill in" can note last round's height as this round's tip, with no warning
**Input.** Take the ticket's game, in which Ann's heron is 5 pebbles and Bo's oar is 7, with banks of 62 and 35, and 5 spans. They stay level for three rounds and survey the mill and the tower, and Bo sends both readings. In round 4:
1. Bo places +3, and presses "Send my height". His request takes two seconds to arrive.
2. Meanwhile Ann places −3, which builds the round.
3. In round 5, Ann presses "Fill in Bo's numbers".

Bo can also do it alone. Once Ann has placed, he presses "Place span" and then "Send my height" before his screen has caught up. On the built server, that did it with 0.8 seconds of latency and 0.6 seconds between his presses.

**The right answer.** Bo's tip is now 38, and the ticket says that a press "notes their tip for this round". He has only sent his height for round 4, so the note should stay blank, with the notice that he hasn't sent this round's. With 38, the notebook gives "End at 56 herons and 40 oars: exact". A typed tip, a press or a move that arrives after its round is refused.

**What it did.** The chat shows "My tip is at 35 oars." under "Round 5", and the press notes 35. Neither builder gets a notice. The notebook's only ending is "End at 56 herons and 38 oars: not exact". Building that misses by 14 pebbles, though an exact meeting was in reach. NOTES.md says that a message belongs to the round in which it arrived, but here both builders used only the buttons, and were given a wrong number.

### For the owner to decide
README.md or NOTES.md allows each of these.
- **A press fills in only what the partner has sent.** This is the open question in NOTES.md. If Bo hasn't pressed his buttons in this round, or has given his height in his own words, Ann gets a notice and no tip. The ticket can be read as promising the number anyway, but that would break the rule on secrets.
- **One builder can use up a game's 1,000 messages,** for about a tenth of a day's allowance. After Ann had sent them all, Bo's height was refused, so they couldn't talk, and "Fill in" had nothing to note.
- **A builder's own numbers sometimes settle the conversion,** though SPEC.md says that neither knows it. It takes someone who knows how games are dealt. For example, with 5 spans, a bank of 25, a mill of 15 and a tower of 31 can only mean that my unit is 7 pebbles and my partner's is 5. With the mill and the tower, that happens to a builder in 0.04% to 0.4% of games, depending on the spans. A bank alone never settles the conversion, but does settle its builder's own unit, and so their true heights, in 2% to 5%. I counted these over every deal, with my own copy of the dealing rules, and didn't see them in play.
