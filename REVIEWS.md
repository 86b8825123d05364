# Reviews

## 2027-01-09, at fe56b4d
I read the server, the page and the claims. Then I played the built server in Chromium, 360, 390 and 1,280 wide, and ran scenes with a known deal. I tried:
- odd text in notes, ends and invitation codes, and a name of 100 characters
- filling in before and after typing, with Back, a reload, a second tab, a second game, slow requests and an outage
- double clicks, two rematches at once, a restart in mid-game, abandoning while the partner types, a stranger, and an admin inviting or deleting a member
- a miss of 154 pebbles, a target of 9,999 and 1, and a full chat
- watching the partner's connection during a press of "Fill in", on which nothing arrived

I found one bug.

### Bug: "Fill in" can note last round's height as this round's tip, with no warning
**Input.** Take the ticket's game, in which Ann's heron is 5 pebbles and Bo's oar is 7, with banks of 62 and 35, and 5 spans. They stay level for three rounds and survey the mill and the tower, and Bo sends both readings. In round 4:
1. Bo places +3, and presses "Send my height". His request takes two seconds to arrive.
2. Meanwhile Ann places −3, which builds the round.
3. In round 5, Ann presses "Fill in Bo's numbers".

Bo can also do it alone. Once Ann has placed, he presses "Place span" and then "Send my height" before his screen has caught up. On the built server, that did it with 0.8 seconds of latency and 0.6 seconds between his presses.

**The right answer.** Bo's tip is now 38, and the ticket says that a press "notes their tip for this round". He has only sent his height for round 4, so the note should stay blank, with the notice that he hasn't sent this round's. With 38, the notebook gives "End at 56 herons and 40 oars: exact". A typed tip, a press or a move that arrives after its round is refused.

**What it did.** The chat shows "My tip is at 35 oars." under "Round 5", and the press notes 35. Neither builder gets a notice. The notebook's only ending is "End at 56 herons and 38 oars: not exact". Building that misses by 14 pebbles, though an exact meeting was in reach. NOTES.md says that a message belongs to the round in which it arrived, but here both builders used only the buttons, and were given a wrong number.

### For the owner to decide
README.md or NOTES.md allows each of these.
- **A press fills in only what the partner has sent.** This is the open question in NOTES.md. If Bo hasn't pressed his buttons in this round, or has given his height in his own words, Ann gets a notice and no tip. The ticket can be read as promising the number anyway, but that would break the rule on secrets.
- **One builder can use up a game's 1,000 messages,** for about a tenth of a day's allowance. After Ann had sent them all, Bo's height was refused, so they couldn't talk, and "Fill in" had nothing to note.
- **A builder's own numbers sometimes settle the conversion,** though SPEC.md says that neither knows it. It takes someone who knows how games are dealt. For example, with 5 spans, a bank of 25, a mill of 15 and a tower of 31 can only mean that my unit is 7 pebbles and my partner's is 5. With the mill and the tower, that happens to a builder in 0.04% to 0.4% of games, depending on the spans. A bank alone never settles the conversion, but does settle its builder's own unit, and so their true heights, in 2% to 5%. I counted these over every deal, with my own copy of the dealing rules, and didn't see them in play.

## 2027-01-09, a second review, at 8a56a03
The code is as it was for the review above, so that one's bug is still open. I read the server and the page, and played the built server in Chromium, looking where that review didn't. I tried:
- pressing a button while the partner changes what it stands for: a suggestion, a proposal or a target
- the partner joining or finishing while a dialog is open, and typing while a round is built, a survey is taken, a message is on its way or the page is still loading
- editing a note key by key, eight games in eight tabs, and a session that ends in mid-game
- upgrading in mid-game from 5ab2ead and fd8a958 with both old pages open, and a saved log that's cut short
- 130 games on the first screen, with their order, sorting and totals, and 8 spans on a dark screen 320 wide
- joining with an address that's invited, taken or disabled, staff acting on an invited admin, and a changed ADMIN_EMAIL
- markup, control characters and right-to-left text in messages and a name, extreme round numbers, and a flood of free calls

`stet release` passed. I couldn't try its verifying, `stet deploy docker` or a backup, since they need tools that aren't installed here.

I found two bugs. Both are small.

### Bug: "Survey it" can spend a survey on a landmark that its builder didn't agree to
**Input.** Take the ticket's game. Ann and Bo have surveyed the mill, and stay level until round 5, so one survey is left.
1. Bo suggests the crag. Under her span buttons, Ann sees "Bo would like to survey the crag this round."
2. Ann presses the mouse button down on "Survey it".
3. Bo suggests the willow instead.
4. Ann lets go, 0.2 seconds later.

A whole click, or a tap on a phone, does the same if it comes 0.2 seconds after Bo's change.

**The right answer.** No survey is spent, and Ann is shown the new suggestion. NOTES.md says that a survey is spent "only when one builder suggests a landmark and the other agrees", and she pressed for the crag. "Agree" gets this right for a proposal that's replaced during the press, or just before a tap: nothing is agreed, and the tap gets "That changed just as you pressed it".

**What it did.** It surveyed the willow, with no notice, and the crag then said "No surveys left". That can't be undone. The willow's readings of 6 and 4 leave both "7 herons = 5 oars" and "3 herons = 2 oars" in the notebook, where the crag's leave only the true one. I saw it in a scene with the ticket's deal, and on the built server with random ones.

### Bug: using the notebook's converter brings a false warning of lost text at the finish
**Input.** In round 2, after a survey, Ann notes Bo's reading, and types 35 in "Convert from oars". She reads the answer and leaves the field as it is. They play on, and Bo places the game's last span.

**The right answer.** The finish, with no warning. The converter is only a calculator, so there's nothing to save, and nothing has been lost. That's what Ann gets if she places the last span herself.

**What it did.** Over the finish, it showed "This page has changed, and your text may not have been saved. You had typed: “35”". That was still there 20 seconds later, with a Dismiss button.

### For the owner to decide
- **Free calls take far more memory than the daily allowance does.** README.md says that the costs are only estimates, and NOTES.md that a few hundred accounts could fill a small server. But one account noted a tip 100,000 times in under 15 seconds, which costs no allowance, and the server grew by about 25 MB. The allowance stands for about 1 MB. The server then refused that account's changes, at its library's limit for a day. Eleven accounts took it from 28 MB to 308 MB, and other builders could still play. I didn't wait to see whether the memory comes back.
- **A disabled account still looks like a partner.** After an admin had disabled Di, Ann could accept Di's open invitation, and deal a rematch with her. The game that Ann joined said "Di is still choosing", though Di can't sign in.

Too slight to count: at 320 wide, the top bar is 18 pixels too wide, which cuts off part of "Sign out".
