// The best way to finish the bridge, if one of the notebook's conversions is the true one.
import ./ends { Ends }
import ./ratio { Ratio, Term }
import ./sight { Sight }
import ./terms { UnitCount }

pub data Ending { ends: Ends, is_exact: Bool }

// One half's tip in its own unit, and that unit's size beside the other's.
data Tip { height: Int, unit: Term }

// It's none only if this builder is too high to reach any end up to 9,999.
pub fn best(sight: Sight, partners_tip: UnitCount, ratio: Ratio) -> Ending? {
  spec reach = 3 * (sight.spans - sight.half.rises.size)
  spec side = sight.side
  spec other = sight.side.other()

  // Both builders can still build it, and it's called exact just if it is.
  claim if result is some(found) {
    (found.ends.of(side) - sight.half.tip()).abs() <= reach
      and (found.ends.of(other) - partners_tip).abs() <= reach
      and found.is_exact == (miss_by(ratio, found.ends.of(side), found.ends.of(other)) == 0)
  }

  // No ends that they can still build miss by less.
  claim every mine: UnitCount, theirs: UnitCount {
    if (mine - sight.half.tip()).abs() <= reach and (theirs - partners_tip).abs() <= reach {
      result is some(found)
        and miss_by(ratio, found.ends.of(side), found.ends.of(other))
          <= miss_by(ratio, mine, theirs)
    }
  }

  own = Tip { height: sight.half.tip(), unit: ratio.theirs }
  partners = Tip { height: partners_tip, unit: ratio.mine }
  match sight.side {
    :west => best_within(sight.reach(), own, partners)
    :east => best_within(sight.reach(), partners, own)
  }
}

spec fn miss_by(ratio: Ratio, my_end: Int, their_end: Int) -> Int {
  (my_end * ratio.theirs - their_end * ratio.mine).abs()
}

fn best_within(reach: Int, west: Tip, east: Tip) -> Ending? {
  claim if result is some(found) {
    is_in_reach(found.ends, reach, west, east)
      and found.is_exact == (found.ends.west * west.unit == found.ends.east * east.unit)
  }

  claim every west_end: UnitCount, east_end: UnitCount {
    if is_in_reach(Ends { west: west_end, east: east_end }, reach, west, east) {
      result is some(found)
        and (found.ends.west * west.unit - found.ends.east * east.unit).abs()
          <= (west_end * west.unit - east_end * east.unit).abs()
    }
  }

  east_ends = east.ends_within(reach)
  options = west.ends_within(reach).flat_map(west_end => {
    east_ends.map(east_end => Ends { west: west_end, east: east_end })
  })

  prove every option: Ends {
    options.has(option) == is_in_reach(option, reach, west, east)
  }

  ends = try options.min_by(option => rank(option, west, east))
  Ending { ends, is_exact: ends.west * west.unit == ends.east * east.unit }
}

spec fn is_in_reach(ends: Ends, reach: Int, west: Tip, east: Tip) -> Bool {
  (ends.west - west.height).abs() <= reach and (ends.east - east.height).abs() <= reach
}

fn Tip.ends_within(self, reach: Int) -> List<UnitCount> {
  claim every end: UnitCount { result.has(end) == ((end - @height).abs() <= reach) }

  var found = List<UnitCount>()
  for height in @height - reach..=@height + reach {
    invariant every end: UnitCount { found.has(end) == (@height - reach <= end < height) }

    if UnitCount.of(height) is some(end) { found.push(end) }
  }

  found
}

// The lower the better.
fn rank(ends: Ends, west: Tip, east: Tip) -> (Int, Int, Int, Int) {
  miss = (ends.west * west.unit - ends.east * east.unit).abs()
  longer_way = max((ends.west - west.height).abs(), (ends.east - east.height).abs())
  (miss, longer_way, ends.west, ends.east)
}

// By the true conversion, nothing that the builders can still build misses by fewer pebbles.
pub proof fn nothing_misses_by_less(
  sight: Sight,
  partners_tip: UnitCount,
  ratio: Ratio,
  my_unit: Term,
  their_unit: Term,
  my_end: UnitCount,
  their_end: UnitCount,
) {
  spec reach = 3 * (sight.spans - sight.half.rises.size)

  require ratio.is_true_of(my_unit, their_unit)
  require (my_end - sight.half.tip()).abs() <= reach and (their_end - partners_tip).abs() <= reach

  claim best(sight, partners_tip, ratio) is some(found)
    and (found.ends.of(sight.side) * my_unit - found.ends.of(sight.side.other()) * their_unit).abs()
      <= (my_end * my_unit - their_end * their_unit).abs()

  prove miss_by(ratio, my_end, their_end) >= 0
  ends = best(sight, partners_tip, ratio)?.ends else never
  (mine, theirs) = (ends.of(sight.side), ends.of(sight.side.other()))
  prove miss_by(ratio, mine, theirs) <= miss_by(ratio, my_end, their_end)
  misses_are_in_proportion(ratio, my_unit, their_unit, mine, theirs)
  misses_are_in_proportion(ratio, my_unit, their_unit, my_end, their_end)
}

proof fn misses_are_in_proportion(
  ratio: Ratio,
  my_unit: Term,
  their_unit: Term,
  my_end: UnitCount,
  their_end: UnitCount,
) {
  require ratio.is_true_of(my_unit, their_unit)
  claim miss_by(ratio, my_end, their_end) * my_unit
    == (my_end * my_unit - their_end * their_unit).abs() * ratio.theirs
}
