# Notes

## Open questions
- **Should an exact meeting need a survey?** The brief doesn't say. Both banks are near the meeting and are counted from the river, so their two numbers are already a rough conversion. Builders who know how games are dealt, and tell each other their banks, meet in about half their games with no survey. We allow that.
- **May a builder work out their own unit's size?** The brief calls it secretly sized. It's never shown, but banks and landmarks are drawn from fixed ranges of pebbles. So someone who knows those is sure of their own unit, and so of their own true heights, in 2 to 5% of games from their bank, and in about a third after surveying the mill and the tower. Those numbers alone settle the conversion in under 1 game in 200. We allow that. Much wider ranges would hide more, and change how hard the game is.
- **Is it messages *or* a survey in a round?** The brief says "or", but also that the builders talk freely. So messages are never rationed by round, and a survey costs neither a message nor a span.
- **Are the two surveys shared?** We take it that a game has two in all, and that each one gives both builders a reading of the same landmark.
- **May a span be level?** The brief says "raise or lower". We count a rise of 0 as whole units too.
- **Should anyone be able to join, while games are kept for good?** One account can add about 1 MB a day, but someone with a few hundred email addresses could still fill a small server, and then nobody could host or talk. Joining by invitation (share/joining.stet) would stop that, and deleting old games would undo it.
- **Is giving up a finish?** We say no, so an abandoned game never shows its true heights.

## Rules that must always hold
Who may see and do what:
- A visitor can read how to play, join and sign in, and nothing else.
- Anyone who is signed in can host a game, and chooses how many spans each builder gets.
- Whoever has a game's invitation can see who is hosting and the number of spans, and can take the free seat. A game has two builders, who are different people, and nobody loses their seat.
- Only its two builders can see a game, play it, or read and write its messages. Staff and admins look after accounts, and see no more of a game than a stranger does.
- Only I can read or change my notebook.

Secrets:
- Until the bridge is finished, I see heights only in my own unit. I'm never shown a true height, the size of either unit, my partner's bank, their spans or their readings. They can tell me whatever they like.
- At the finish, we both see both halves at true scale, and the same miss.

The deal:
- The two units are different whole multiples of one hidden measure, the pebble.
- The units, the banks, the landmarks and the number of spans never change during a game.
- Every game is dealt with an exact meeting possible.
- No builder can work out the conversion from their own bank alone.

Playing:
- Each round, each of us places one span, which rises or falls by whole units. Nobody places their partner's span, and a round is built only when both have placed.
- A span that has been built never changes, and nobody gets more spans than the host chose.
- A game has at most two surveys. A survey measures one landmark for both of us, and always rounds down.
- The miss is the difference between the true heights of the two tips.
- Nobody writes a message in someone else's name, and a message is never changed.

## Other rules that a user would notice
- The host chooses from 3 to 8 spans, and builds from the west bank. A span rises or falls by at most 3 units.
- A unit is from 3 to 9 pebbles, and its name says nothing about its size.
- Heights are counted from the river. Each bank is a whole number of its builder's units high, and too high for the bridge to reach the water.
- Builders may reason about the units from what they see and say.
- The banks are never level with each other, so building straight across always misses.
- I can take my span back until my partner has placed theirs. They can see that I've placed it.
- A survey is spent only when one builder suggests a landmark and the other agrees. A suggestion lapses when the round is built, or when either builder suggests another landmark. There's at most one survey in a round, and a landmark is surveyed only once.
- Taller landmarks come out of the mist in later rounds, and the tallest only in the last.
- The notebook works only from what I type into it. It never says whether my partner really read that, only that two surveys contradict each other. Typing something that isn't a reading rubs the note out.
- A message has up to 500 characters, and a game up to 1,000 messages. Builders can go on talking after the finish. The form sends one at a time, and one that's entered while another is on its way is quoted in a notice instead.
- Each day, by UTC, an account has an allowance of 1,000,000 for what it adds. Dealing a game costs 2,000, even if it's canceled, and a message costs 100 and its size in bytes. That's enough for 100 games and 5,000 ordinary messages. Joining, moves and notes are free.
- A host can have ten games waiting for a partner, and can cancel one until someone joins. An invitation doesn't expire.
- Either builder can abandon a game before the finish. Its messages can still be read, but nobody can add to them.
- After the finish, either builder can deal one rematch, and is its host. Their partner is seated in it without being asked.
- A move that was made on an out-of-date screen, for a round that's already built, is refused.
