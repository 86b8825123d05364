# Notes

## Open questions
None.

## Rules that must always hold
Who may see and do what:
- A visitor can read how to play, join and sign in, and nothing else.
- Anyone who is signed in can host a game, and chooses how many spans each builder gets.
- Whoever has a game's invitation can see who is hosting and the number of spans, and can take the free seat. A game has two builders, who are different people, and nobody loses their seat.
- Only its two builders can see a game, play it, or read and write its messages, its proposal and its target. Staff and admins look after accounts, and see no more of a game than a stranger does.
- Only I can read or change my notebook, and my partner can't tell whether I've pressed the button that fills it in.

Secrets:
- Until the bridge is finished, I'm never shown a true height, the size of either unit, my partner's bank, their spans or their readings. They can tell me whatever they like.
- Until then, filled-in notes, conversions, endings, targets and warnings tell me no more than follows from my own numbers, my notes, and what my partner chose to tell me.
- At the finish, we both see both halves at true scale, and the same miss. Abandoning isn't a finish, so an abandoned game never shows a true height.

The deal:
- The two units are different whole multiples of one hidden measure, the pebble.
- The units, the banks, the landmarks and the number of spans never change during a game.
- Every game is dealt with an exact meeting possible.
- No builder can work out the conversion from their own bank alone.

Playing:
- Each round, each of us places one span, which rises or falls by whole units. Nobody places their partner's span, and a round is built only when both have placed.
- A span that has been built never changes, and nobody gets more spans than the host chose.
- A game has at most two surveys. A survey measures one landmark for both of us, and always rounds down.
- A survey is spent only on the landmark that both of us were shown and asked for.
- The miss is the difference between the true heights of the two tips.
- Nobody writes a message in someone else's name, and a message is never changed.

Planning:
- If my notes are right, the true conversion is listed, and nothing that we can still build misses by less than its ending.
- Filling in my partner's numbers gives just the conversions and endings that typing the same numbers would.
- If my partner sends heights only by the button, filling in never notes a tip other than their true one for this round, however late a request arrives.
- We have a target only if one of us proposed those two numbers and the other agreed to them.
- A target is only talk. It's never checked against the truth, never restricts a span, and costs no allowance.
- Neither the proposal nor the target changes after the finish or abandoning. A rematch starts with neither.

## Other rules that a user would notice
- The host chooses from 3 to 8 spans, and builds from the west bank. A span rises or falls by at most 3 units, and may be level.
- A unit is from 3 to 9 pebbles, and its name says nothing about its size.
- Heights are counted from the river. Each bank is a whole number of its builder's units high, and too high for the bridge to reach the water.
- Builders may reason about the units from what they see and say, and from how games are dealt. So one may work out their own unit's size, and with it their own true heights. In a rare deal, someone who knows how games are dealt may even work out the conversion from their own bank and readings together. The deal isn't widened to hide either.
- An exact meeting needn't take a survey. The two banks are already a rough conversion.
- The banks are never level with each other, so building straight across always misses.
- I can take my span back until my partner has placed theirs. They can see that I've placed it.
- A game's two surveys are shared. One costs neither a message nor a span, and messages are never rationed by round.
- A survey is spent only when one builder suggests a landmark and the other agrees. A suggestion lapses when the round is built, or when either builder suggests another landmark. There's at most one survey in a round, and a landmark is surveyed only once.
- Agreeing to a survey is refused if my partner is no longer suggesting the landmark that I was shown, and any new suggestion of theirs stands.
- A press of "Survey it", "Agree" or "Drop the target" does nothing if what it answers changes during the press, or just before it. A tap on "Survey it" just after its landmark has changed gets a notice.
- Taller landmarks come out of the mist in later rounds, and the tallest only in the last.
- The notebook works only from what I type or fill into it. It never says whether my partner really read that, only that two surveys contradict each other or that no conversion fits. Either way it tells me to check the readings.
- Noted readings, noted tips and all ends are whole numbers from 1 to 9,999. Typing anything else in a note rubs it out.
- Once I've noted a reading, the notebook lists every conversion that fits, as well as its range. One fits if two different units of 3 to 9 pebbles, in that ratio, could give both readings of each noted survey. Nothing else about the deal is used. Each is given once, in lowest terms, with my unit first, in rising order of the first number divided by the second.
- The notebook's converter takes a whole number from 1 to 9,999 and saves nothing, so it never brings the warning about lost text. An end that I've typed and not proposed does.
- I can note my partner's tip in any round, even before a survey. The note lapses when that round is built, and one that arrives later is refused.
- While the game is under way, even before a survey, my notebook has a button such as "Fill in Bo's numbers". A press notes the tip that my partner last sent in this round, and the reading that they last sent of each survey that we've taken. Those replace what I had, and are then ordinary notes. Nothing is filled in until I press, and a press sends no message.
- A number counts as sent if it's in a message of theirs that's word for word what "Send my height" or "Send mill reading" writes, in their unit. It's never checked against the truth, so a typed one counts too. A message belongs to the round in which it arrived, and a reading from a round before its survey doesn't count.
- A press of "Send my height" is refused if its round has since been built. It adds no message and costs no allowance, and its sender is told that the round is over. Readings and typed messages are never refused for being late.
- A press of "Fill in" notes only what my partner has sent. Where they haven't sent a number, it leaves that note as it was, and tells me what's missing.
- A press of "Fill in" is refused, and changes no note, if its round has since been built, or the game is finished or abandoned.
- With a noted tip, each conversion shows its best ending, and whether that's exact. We can each move 3 units for every span not yet built, placed or not. Best means the smallest miss by that conversion, then the fewest units for whoever has more to go, then the lowest west end, then the lowest east end.
- An ending, a proposal or a target is an end for each builder, in that builder's unit. We both see the west end first.
- While the game is under way, either of us can propose a target, by typing it or from an ending. There's one proposal at a time, and it lasts across rounds. A new one replaces it, even with the same numbers, so proposing is never agreeing.
- Only its proposer can withdraw a proposal, and only the other can agree. Agreeing turns it into our target, and until then any earlier target stands. Either of us can drop the target, which leaves any proposal as it is.
- Agreeing or withdrawing is refused if the numbers that I was shown are no longer proposed. Dropping is refused if another target has taken the place of the one that I was shown.
- My picture marks my end of our target, and says how far up or down I have to go. An end that's too far off to draw is marked at the picture's edge. I alone am warned if it's out of my reach, or if the span that I've chosen or placed would put it out of reach.
- The finish shows our target, if we had one, with each end's true height. An abandoned game shows it without them. Neither shows a proposal that wasn't agreed.
- A message has up to 500 characters, and a game up to 1,000 messages, which its two builders share. Builders can go on talking after the finish. The form sends one at a time, and one that's entered while another is on its way is quoted in a notice instead.
- Each day, by UTC, an account has an allowance of 1,000,000 for what it adds. Dealing a game costs 2,000, even if it's canceled, and a message costs 100 and its size in bytes. That's enough for 100 games and 5,000 ordinary messages. Joining, moves, notes, filling them in and targets are free.
- An account can save 16,000 changes in any 24 hours, free or not. Further ones are refused as "too many tries", even moves. It can still sign in and read, and everyone else can still play.
- Anyone may create an account, and a game that has begun is kept for good. An account can add about 5 MB in a day, of which about 1 MB lasts, so someone with a few dozen accounts could fill a small server for as long as they kept it up.
- A host can have ten games waiting for a partner, and can cancel one until someone joins. An invitation doesn't expire.
- "Invitation code" takes a code in either case, and ignores hyphens, en and em dashes, and spaces, even no-break ones. It takes a whole link too, and ignores its query, its `#` part and a closing slash.
- Either builder can abandon a game before the finish. Its messages can still be read, but nobody can add to them.
- A disabled account keeps its seats and invitations, and its partner can abandon the game.
- After the finish, either builder can deal one rematch, and is its host. Their partner is seated in it without being asked.
- A move that was made on an out-of-date screen, for a round that's already built, is refused.
