# Notes

## Open questions
None.

## Rules that must always hold
Who may see and do what:
- A visitor can read how to play, join and sign in, and nothing else. Anyone who is signed in can host a game.
- Whoever has a game's invitation can see who is hosting and the number of spans, and can take the free seat. A game has two builders, who are different people, and nobody loses their seat.
- Only its two builders can see a game, play it, or read and write its messages, its proposal and its target. Staff and admins see no more of a game than a stranger does.
- Only I can read or change my notebook, and my partner can't tell whether I've filled it in.

Secrets:
- Until the bridge is finished, I'm never shown a true height, the size of either unit, my partner's bank, their spans or their readings. Filled-in notes, conversions, endings, targets and warnings tell me no more than follows from my own numbers, my notes, and what my partner chose to tell me.
- At the finish, we both see both halves at true scale, and the same miss, which is the difference between the true heights of the two tips. Abandoning isn't a finish, so an abandoned game never shows a true height.

The deal:
- The two units are different whole multiples of one hidden measure, the pebble, and an exact meeting is possible.
- The units, the banks, the landmarks and the number of spans never change during a game.
- No builder can work out the conversion from their own bank alone.

Playing:
- Each round, each of us places one span, which rises or falls by whole units. Nobody places their partner's span, and a round is built only when both have placed.
- A span that has been built never changes, and nobody gets more spans than the host chose.
- A game has at most two surveys. Each is spent only on the landmark that both of us were shown and asked for, measures it for both, and rounds down.
- Nobody writes a message in someone else's name, and a message is never changed.

Planning:
- If my notes are right, the true conversion is listed, and nothing that we can still build misses by less than its ending.
- Filling in gives just what typing the same numbers would. If my partner sends heights only by the button, it never notes a tip other than their true one for this round, however late a request arrives.
- We have a target only if one of us proposed those two numbers and the other agreed to them. It's only talk, so it's never checked against the truth, never restricts a span, and costs no allowance.
- Neither the proposal nor the target changes after the finish or abandoning. A rematch starts with neither.

## Other rules that a user would notice
Beginning and ending a game:
- The host builds from the west bank. They can cancel a game until someone joins, and its invitation doesn't expire.
- "Invitation code" takes a code in either case, and ignores hyphens, en and em dashes, and spaces, even no-break ones. It takes a whole link too, and ignores its query, its `#` part and a closing slash.
- Either builder can abandon a game before the finish. Its messages can still be read, but nobody can add a message or a note. After a finish, builders can go on talking, and a noted reading is still accepted.
- After the finish, either builder can deal one rematch, and is its host. Their partner is seated in it without being asked.
- A disabled account keeps its seats and invitations, and its partner can abandon the game.

The deal:
- A unit's name says nothing about its size.
- Heights are counted from the river. Each bank is a whole number of its builder's units high, and too high for the bridge to reach the water.
- Someone who knows how games are dealt may work out their own unit's size, and with it their own true heights. In a rare deal, their own bank and readings together even settle the conversion. The deal isn't widened to hide either.

Rounds and surveys:
- I can take my span back until my partner has placed theirs. They can see that I've placed it.
- A move, a noted tip, or a press of "Fill in" or "Send my height" is refused if its round is no longer under way, and its builder is told so. Readings and typed messages are never refused for being late.
- A survey costs neither a message nor a span. Taller landmarks come out of the mist in later rounds, and the tallest only in the last.
- A suggested survey lapses when the round is built, or when either builder suggests another landmark. Agreeing to one that has lapsed is refused, and any new suggestion stands.
- A press of "Survey it", "Agree" or "Drop the target" does nothing if what it answers changes during the press, or just before it. A tap on "Survey it" just after its landmark has changed gets a notice.
- The form sends one message at a time, and one that's entered while another is on its way is quoted in a notice instead.

The notebook:
- It works only from my notes, and never says whether my partner really read that. It only says that two surveys contradict each other or that no conversion fits, and either way tells me to check the readings.
- Typing anything in a note but a whole number from 1 to 9,999 rubs it out.
- I can note my partner's tip in any round, even before a survey. The note lapses when that round is built.
- While the game is under way, even before a survey, a press of "Fill in Bo's numbers" notes the tip that Bo last sent in this round, and the reading that he last sent of each survey that we've taken. Those replace what I had, and are then ordinary notes. Where he has sent no number, my note stays, and I'm told what's missing. Nothing is filled in until I press.
- A number counts as sent if it's in a message of his that's word for word what "Send my height" or "Send mill reading" writes, in his unit, even if he typed it and it's untrue. A message belongs to the round in which it arrived, and a reading from a round before its survey doesn't count.
- Once I've noted a reading, the notebook gives a range and lists every conversion that fits. One fits if two different units of 3 to 9 pebbles, in that ratio, could give both readings of each noted survey, and nothing else about the deal is used. My unit comes first, and the list rises by the first number divided by the second.
- With a noted tip, each conversion shows its best ending. We can each move 3 units for every span not yet built, placed or not. Best means the smallest miss by that conversion, then the fewest units for whoever has more to go, then the lowest west end, then the lowest east end.
- The converter saves nothing, so it never brings the warning about lost text. An end that I've typed and not proposed does.

Targets:
- An ending, a proposal or a target is an end for each builder, in that builder's unit. We both see the west end first.
- I propose a target by typing it or from an ending. There's one proposal at a time, and it lasts across rounds. A new one replaces it, even with the same numbers, so proposing is never agreeing. Any earlier target stands until the proposal is agreed, and dropping the target leaves the proposal.
- Agreeing or withdrawing is refused if the numbers that I was shown are no longer proposed. Dropping is refused if another target has taken the place of the one that I was shown.
- My picture marks my end of our target, and says how far up or down I have to go. An end that's too far off to draw is marked at the picture's edge. I alone am warned if it's out of my reach, or if the span that I've chosen or placed would put it out of reach.
- The finish shows our target, if we had one, with each end's true height. An abandoned game shows it without them. Neither shows a proposal that wasn't agreed.

The allowance:
- Each day, by UTC, an account has an allowance of 1,000,000. Dealing a game costs 2,000, even if it's canceled, and a message costs 100 and its size in bytes. Everything else is free, and messages are never rationed by round.
- An account that has reached its limit on changes is refused any more as "too many tries", even moves. It can still sign in and read, and everyone else can still play.
