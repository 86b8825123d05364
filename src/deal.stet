// A game's secrets, which are drawn at random when it's hosted and never change. True heights are
// in pebbles, the hidden measure.
must only panic explicitly

import ../share/terms { Landmark, Side, Spans, UnitName, largest_unit, smallest_unit, steepest }

pub type UnitSize = Int where smallest_unit <= it <= largest_unit

// No deal comes near this limit. It's here so that sums and products can't overflow.
pub type Height = Int where 1 <= it <= 10_000

// `height` and `meeting` are in the bank's own units. `meeting` is where its half would end in the
// exact meeting that the game was dealt around, though there are often others.
pub data Bank { unit_name: UnitName, unit: UnitSize, height: Height, meeting: Height }

// The landmarks' true heights.
pub data Skyline { willow: Height, mill: Height, tower: Height, crag: Height }

pub data Deal { spans: Spans, west: Bank, east: Bank, skyline: Skyline }
  where west.unit != east.unit
    and west.meeting * west.unit == east.meeting * east.unit
    and is_fair(west, spans)
    and is_fair(east, spans)

// The meeting has to be within reach. The river mustn't be, since it's at 0 in every unit, and
// builders could meet there without measuring anything.
fn is_fair(bank: Bank, spans: Spans) -> Bool {
  reach = spans * steepest
  -reach <= bank.meeting - bank.height <= reach and bank.height > reach
}

pub fn Deal.bank(self, side: Side) -> Bank {
  claim result == if side is :west { @west } else { @east }

  match side {
    :west => @west
    :east => @east
  }
}

pub fn Deal.true_height(self, landmark: Landmark) -> Height {
  match landmark {
    :willow => @skyline.willow
    :mill => @skyline.mill
    :tower => @skyline.tower
    :crag => @skyline.crag
  }
}

// What a survey of this landmark tells one builder.
pub fn Deal.reading(self, side: Side, landmark: Landmark) -> Int {
  // It's rounded down, so it's never too high, and it's short by less than one unit.
  spec unit = @bank(side).unit
  claim result * unit <= @true_height(landmark) < (result + 1) * unit

  @true_height(landmark) / @bank(side).unit
}

// Whether halves that end at these heights, each in its own unit, can be built and would meet.
pub spec fn Deal.can_meet_at(self, west_tip: Int, east_tip: Int) -> Bool {
  west_tip * @west.unit == east_tip * @east.unit
    and (west_tip - @west.height).abs() <= @spans * steepest
    and (east_tip - @east.height).abs() <= @spans * steepest
}

// The true height of every exact meeting that both builders can reach, lowest first.
pub fn Deal.meetings(self) -> List<u32> {
  claim every pebbles in result {
    pebbles % @west.unit == 0 and @can_meet_at(pebbles / @west.unit, pebbles / @east.unit)
  }

  claim every west_tip: Int, east_tip: Int {
    if @can_meet_at(west_tip, east_tip) {
      any pebbles in result { pebbles == west_tip * @west.unit }
    }
  }

  reach = @spans * steepest
  var found = List<u32>()
  for west_tip in @west.height - reach..=@west.height + reach {
    pebbles = west_tip * @west.unit
    if pebbles % @east.unit == 0 and (pebbles / @east.unit - @east.height).abs() <= reach {
      found.push(u32(pebbles))
    }
  }

  found
}

pub fn draw(spans: Spans) -> Deal {
  claim result.spans == spans
  claim result.west.height * result.west.unit != result.east.height * result.east.unit

  loop {
    dealt = draw_around_meeting(spans)
    if not is_telltale(dealt.west, spans) and not is_telltale(dealt.east, spans) { return dealt }
  }
}

// The very highest and lowest banks come from only one pair of units, so their builder could know
// the conversion from the start. About one deal in twenty is near enough to them to be put back.
fn is_telltale(bank: Bank, spans: Spans) -> Bool {
  bank.height <= 4 * spans + 1
    or bank.height * smallest_unit > lowest_meeting(spans) + meeting_spread
}

// A bank is at most two units a span from the meeting, which leaves room for a wrong guess.
fn farthest_bank(spans: Spans) -> Int { 2 * spans }

// The meeting's true height is drawn from the same range whatever the units are, so that a
// builder's own bank says little about their partner's unit. hints.tests measures how little.
fn lowest_meeting(spans: Spans) -> Int {
  (farthest_bank(spans) + spans * steepest + 1) * largest_unit
}

const meeting_spread = 100

// Deals backward from an exact meeting, with one bank above it and the other below.
fn draw_around_meeting(spans: Spans) -> Deal {
  claim result.spans == spans
  claim result.west.height * result.west.unit != result.east.height * result.east.unit

  (west_unit, east_unit) = draw_units()
  (west_name, east_name) = draw_names()
  (lowest, farthest) = (lowest_meeting(spans), farthest_bank(spans))
  multiple = between(lowest, lowest + meeting_spread).ceil_div(west_unit * east_unit)
  (west_meeting, east_meeting) = (multiple * east_unit, multiple * west_unit)
  (up, down) = (between(2, farthest), -between(2, farthest))
  (west_offset, east_offset) = if between(0, 1) == 0 { (up, down) } else { (down, up) }
  Deal {
    spans,
    west: bank_near(west_meeting, west_offset, west_unit, west_name),
    east: bank_near(east_meeting, east_offset, east_unit, east_name),
    skyline: draw_skyline(),
  }
}

fn bank_near(meeting: Height, offset: Int, unit: UnitSize, unit_name: UnitName) -> Bank {
  require 1 - meeting <= offset <= 10_000 - meeting

  Bank { unit_name, unit, height: meeting + offset, meeting }
}

// The sizes in a pair have no common factor, so no easy conversion such as "two of mine" works.
const unit_pairs: [(UnitSize, UnitSize)] = [
  (3, 4), (3, 5), (3, 7), (3, 8), (4, 5), (4, 7), (4, 9), (5, 6),
  (5, 7), (5, 8), (5, 9), (6, 7), (7, 8), (7, 9), (8, 9),
]

fn draw_units() -> (UnitSize, UnitSize) {
  claim result.0 != result.1

  (smaller, larger) = unit_pairs[Random.below(unit_pairs.size)]
  if between(0, 1) == 0 { (smaller, larger) } else { (larger, smaller) }
}

fn draw_names() -> (UnitName, UnitName) {
  claim result.0 != result.1

  count = UnitName.all.size
  first = Random.below(count)
  (UnitName.all[first], UnitName.all[(first + between(1, count - 1)) % count])
}

// The taller a landmark is, the less that rounding down blurs the conversion.
fn draw_skyline() -> Skyline {
  claim result.willow < result.mill < result.tower < result.crag

  Skyline {
    willow: between(25, 50),
    mill: between(60, 110),
    tower: between(130, 220),
    crag: between(320, 560),
  }
}

fn between(low: Size, high: Size) -> Int {
  require low <= high
  claim low <= result <= high

  low + Random.below(high - low + 1)
}
