// The notebook's arithmetic. It works only from what a builder has seen or been told.
import ./terms { UnitCount }

// Two readings of one landmark.
pub data Pair { mine: UnitCount, theirs: UnitCount }

// These are in hundredths of my unit.
pub data Range { low: Int, high: Int }

// What `count` of my partner's units could come to in mine. Both readings were rounded down, so
// each stands for anything up to the next whole number.
pub fn Pair.convert(self, count: UnitCount) -> Range {
  // It's no wider than the readings call for, to the nearest hundredth.
  claim (result.low + 1) * (@theirs + 1) > 100 * count * @mine
  claim (result.high - 1) * @theirs < 100 * count * (@mine + 1)

  Range {
    low: 100 * count * @mine / (@theirs + 1),
    high: (100 * count * (@mine + 1)).ceil_div(@theirs),
  }
}

// The part that every pair agrees on. It's none with no pairs, or if they contradict each other.
pub fn convert(pairs: [Pair], count: UnitCount) -> Range? {
  // Another survey never widens the range.
  claim if result is some(range) {
    every pair in pairs {
      pair.convert(count).low <= range.low and range.high <= pair.convert(count).high
    }
  }

  // Ranges are rounded outward, so two can overlap though their readings contradict each other.
  if pairs.any(one => pairs.any(other => one.is_wholly_above(other))) { return none }
  ranges = pairs.map(pair => pair.convert(count))
  low = try ranges.map(range => range.low).max()
  high = try ranges.map(range => range.high).min()
  Range { low, high }
}

// Whether the least that this pair allows the conversion to be is too much for the other.
fn Pair.is_wholly_above(self, other: Pair) -> Bool {
  @mine * other.theirs >= (other.mine + 1) * (@theirs + 1)
}

// If both readings are right, the true conversion is inside the range, whatever the units are.
pub proof fn range_has_the_truth(
  pair: Pair,
  count: UnitCount,
  height: Int,
  my_unit: Int,
  their_unit: Int,
) {
  require my_unit >= 1 and their_unit >= 1
  require pair.mine * my_unit <= height < (pair.mine + 1) * my_unit
  require pair.theirs * their_unit <= height < (pair.theirs + 1) * their_unit

  spec range = pair.convert(count)
  claim range.low * my_unit < 100 * count * their_unit < range.high * my_unit

  is_below(range.low, 100 * count, pair.mine, pair.theirs + 1, my_unit, their_unit)
  is_above(range.high, 100 * count, pair.mine + 1, pair.theirs, my_unit, their_unit)
}

// The same goes for any number of surveys, so right readings are never said to contradict each
// other. `heights` has each landmark's true height.
pub proof fn shared_range_has_the_truth(
  pairs: [Pair],
  count: UnitCount,
  heights: [Int],
  my_unit: Int,
  their_unit: Int,
) {
  require my_unit >= 1 and their_unit >= 1 and pairs.size == heights.size and pairs.size >= 1
  require every i, pair in pairs {
    pair.mine * my_unit <= heights[i] < (pair.mine + 1) * my_unit
      and pair.theirs * their_unit <= heights[i] < (pair.theirs + 1) * their_unit
  }

  claim convert(pairs, count) is some(range)
    and range.low * my_unit < 100 * count * their_unit < range.high * my_unit

  prove every i, pair in pairs {
    pair.convert(count).low * my_unit
      < 100 * count * their_unit
      < pair.convert(count).high * my_unit
  } by {
    range_has_the_truth(pair, count, heights[i], my_unit, their_unit)
  }

  prove every one in pairs {
    every other in pairs { not one.is_wholly_above(other) }
  } by {
    fitting_pairs_overlap(one, other, my_unit, their_unit)
  }
}

// Whether units of these sizes could give both readings of one height.
pub spec fn Pair.fits(self, my_unit: Int, their_unit: Int) -> Bool {
  my_unit >= 1
    and their_unit >= 1
    and @mine * my_unit < (@theirs + 1) * their_unit
    and @theirs * their_unit < (@mine + 1) * my_unit
}

// A game's two surveys are only given a range if some pair of units would explain them both.
pub proof fn a_range_is_possible(first: Pair, second: Pair, count: UnitCount) {
  claim if convert([first, second], count) is not none {
    any my_unit: Int, their_unit: Int {
      first.fits(my_unit, their_unit) and second.fits(my_unit, their_unit)
    }
  }

  // Adding the tops and the bottoms of two fractions gives one that's between them.
  if convert([first, second], count) is none { return }
  low = if first.mine * (second.theirs + 1) > second.mine * (first.theirs + 1) {
    first
  } else {
    second
  }

  high = if (first.mine + 1) * second.theirs < (second.mine + 1) * first.theirs {
    first
  } else {
    second
  }

  (my_unit, their_unit) = (low.theirs + 1 + high.theirs, low.mine + high.mine + 1)
  prove first.fits(my_unit, their_unit) and second.fits(my_unit, their_unit)
}

proof fn fitting_pairs_overlap(one: Pair, other: Pair, my_unit: Int, their_unit: Int) {
  require one.fits(my_unit, their_unit) and other.fits(my_unit, their_unit)
  claim not one.is_wholly_above(other)
}

proof fn is_below(low: Int, count: Int, mine: Int, theirs: Int, my_unit: Int, their_unit: Int) {
  require count >= 1 and theirs >= 1 and my_unit >= 1
  require low * theirs <= count * mine and mine * my_unit < theirs * their_unit
  claim low * my_unit < count * their_unit
}

proof fn is_above(high: Int, count: Int, mine: Int, theirs: Int, my_unit: Int, their_unit: Int) {
  require count >= 1 and theirs >= 1 and my_unit >= 1
  require high * theirs >= count * mine and mine * my_unit > theirs * their_unit
  claim high * my_unit > count * their_unit
}

// As in "between 1.05 and 1.50".
pub fn Range.text(self) -> Text { "between {decimal(@low)} and {decimal(@high)}" }

fn decimal(hundredths: Int) -> Text { "{hundredths / 100}.{(hundredths % 100).zero_pad(2)}" }

test "a second survey narrows the range, and a mistyped one leaves none" {
  // These are readings of 34 and 139 pebbles, in units of 5 and 7.
  (willow, tower) = (Pair { mine: 6, theirs: 4 }, Pair { mine: 27, theirs: 19 })
  expect convert([willow], 1)?.text() == "between 1.20 and 1.75"
  expect convert([willow, tower], 1)?.text() == "between 1.35 and 1.48"
  expect convert([tower, willow], 10)?.text() == "between 13.50 and 14.74"
  expect convert([willow, Pair { mine: 27, theirs: 91 }], 1) is none
  expect convert([], 1) is none
}

test "readings that only just contradict each other leave no range either" {
  // By the mill, one of their units is more than 14/11 of mine, and by the tower it's less.
  (mill, tower) = (Pair { mine: 14, theirs: 10 }, Pair { mine: 27, theirs: 22 })
  expect convert([mill, tower], each(1, 11, 100)) is none
  expect convert([mill, Pair { mine: 27, theirs: 21 }], 1)?.text() == "between 1.27 and 1.34"
}

expect Range { low: 5, high: 1205 }.text() == "between 0.05 and 12.05"
