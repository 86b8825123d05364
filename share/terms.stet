// The game's words and limits, which the page and the server share. Anyone can read this folder.

pub const fewest_spans = 3
pub const most_spans = 8

// How many spans each builder gets, which is also the number of rounds.
pub type Spans = Int where fewest_spans <= it <= most_spans, "Choose from 3 to 8 spans."

// The host builds from the west bank.
pub type Side = west | east
