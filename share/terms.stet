// The game's words and limits, which the page and the server share. Anyone can read this folder.

pub const fewest_spans = 3
pub const most_spans = 8

// How many spans each builder gets, which is also the number of rounds.
pub type Spans = Int where fewest_spans <= it <= most_spans, "Choose from 3 to 8 spans."

// The host builds from the west bank.
pub type Side = west | east

pub fn Side.other(self) -> Side {
  claim result != self

  match self {
    :west => :east
    :east => :west
  }
}

// The most units by which one span can rise or fall.
pub const steepest = 3

// How far one span rises, in its builder's units. It's negative for a span that falls.
pub type Rise = Int where -steepest <= it <= steepest, "A span rises or falls by up to 3 units."

// A unit's size, in pebbles, is within these limits. Builders are told that much.
pub const smallest_unit = 3
pub const largest_unit = 9

// What a builder's unit is called. Names are dealt apart from sizes, so one gives nothing away.
pub table UnitName | one: Str | many: Str {
  heron            | "heron"  | "herons"
  oar              | "oar"    | "oars"
  barrel           | "barrel" | "barrels"
  otter            | "otter"  | "otters"
  ladle            | "ladle"  | "ladles"
  boot             | "boot"   | "boots"
  fiddle           | "fiddle" | "fiddles"
  broom            | "broom"  | "brooms"
}

// As in "1 heron" or "12 herons".
pub fn UnitName.amount(self, count: Int) -> Text { count.with_noun(@one, @many) }

// A number of one builder's units, as a note, an end or the converter may hold it.
pub type UnitCount = Int where 1 <= it <= 9_999, "Enter a whole number from 1 to 9,999."

// What can be surveyed, from the shortest to the tallest.
pub table Landmark | title: Str {
  willow           | "Willow"
  mill             | "Mill"
  tower            | "Tower"
  crag             | "Crag"
}

// The round in which the mist lifts from a landmark. Builders can survey early and roughly, or wait
// for a better reading and have fewer spans left to act on it.
pub fn Landmark.first_round(self, spans: Spans) -> Int {
  claim 1 <= result <= spans

  1 + Int(self) * (spans - 1) / (Landmark.all.size - 1)
}

expect Landmark.all.map(landmark => landmark.first_round(3)) == [1, 1, 2, 3]
expect Landmark.all.map(landmark => landmark.first_round(8)) == [1, 3, 5, 8]

pub const surveys_per_game = 2
