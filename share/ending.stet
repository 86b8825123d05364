// The best way to finish the bridge, if one of the notebook's conversions is the true one.
import ./conversion { Noted }
import ./ends { Ends }
import ./ratio { Ratio, Term }
import ./sight { Sight }

pub data Ending { ends: Ends, is_exact: Bool }

// One half's tip in its own unit, and that unit's size beside the other's.
data Tip { height: Int, unit: Term }

// It's none only if this builder is too high to reach any end that could be noted.
pub fn best(sight: Sight, partners_tip: Noted, ratio: Ratio) -> Ending? {
  own = Tip { height: sight.half.tip(), unit: ratio.theirs }
  partners = Tip { height: partners_tip, unit: ratio.mine }
  match sight.side {
    :west => best_within(sight.reach(), own, partners)
    :east => best_within(sight.reach(), partners, own)
  }
}

fn best_within(reach: Int, west: Tip, east: Tip) -> Ending? {
  var options = List<Ends>()
  east_ends = east.ends_within(reach)
  for west_end in west.ends_within(reach) {
    for east_end in east_ends { options.push(Ends { west: west_end, east: east_end }) }
  }

  ends = try options.min_by(option => rank(option, west, east))
  Ending { ends, is_exact: ends.west * west.unit == ends.east * east.unit }
}

fn Tip.ends_within(self, reach: Int) -> List<Noted> {
  var found = List<Noted>()
  for height in @height - reach..=@height + reach {
    if Noted.of(height) is some(end) { found.push(end) }
  }

  found
}

// The lower the better.
fn rank(ends: Ends, west: Tip, east: Tip) -> (Int, Int, Int, Int) {
  miss = (ends.west * west.unit - ends.east * east.unit).abs()
  longer_way = max((ends.west - west.height).abs(), (ends.east - east.height).abs())
  (miss, longer_way, ends.west, ends.east)
}
