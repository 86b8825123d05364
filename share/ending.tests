import ./sight { Half }
import ./terms { Rise, Side }

// A builder who has stayed level at `tip`, in a game of eight spans.
fn level_at(side: Side, tip: Int, spans_left: Int) -> Sight {
  level: Rise = 0
  Sight {
    side,
    spans: 8,
    half: Half { unit_name: :heron, bank: tip, rises: List.filled(8 - spans_left, level) },
    placed: none,
    partner_unit_name: :oar,
    has_partner_placed: false,
    readings: [],
    own_suggestion: none,
    partners_suggestion: none,
  }
}

fn from_west(tips: (Int, UnitCount), spans_left: Int, terms: (Term, Term)) -> (Int, Int, Bool) {
  ratio = Ratio { mine: terms.0, theirs: terms.1 }
  found = best(level_at(:west, tips.0, spans_left), tips.1, ratio) else panic("there's an ending")
  (found.ends.west, found.ends.east, found.is_exact)
}

test "the best ending misses least, then is nearest, and then is lowest" {
  expect from_west((62, 35), 4, (7, 5)) == (56, 40, true)
  expect from_west((62, 35), 4, (3, 2)) == (57, 38, true)  // 60 and 40 are as near.
  expect from_west((60, 37), 3, (7, 5)) == (56, 40, true)
  expect from_west((62, 35), 1, (7, 5)) == (59, 38, false)
  expect from_west((62, 35), 1, (3, 2)) == (59, 38, false)
}

test "an end is from 1 to 9,999, though one beyond that would miss by less" {
  expect from_west((1, 1), 1, (7, 5)) == (3, 2, false)
  expect from_west((9_999, 9_999), 1, (7, 5)) == (9_999, 9_996, false)
}

type SmallTip = Int where 1 <= it <= 80
type SpansLeft = Int where 1 <= it <= 8

// This keeps the pairs that are best by each of the rule's tests in turn.
test "both builders get the ending that's left by sifting every pair of ends" (
  west_tip: SmallTip,
  east_tip: SmallTip,
  spans_left: SpansLeft,
  herons: Term,
  oars: Term,
) {
  var left = List<(Int, Int)>()
  for west in 1..=110 {
    for east in 1..=110 {
      if (west - west_tip).abs() <= 3 * spans_left and (east - east_tip).abs() <= 3 * spans_left {
        left.push((west, east))
      }
    }
  }

  keep_least(edit left, ((west, east)) => (west * oars - east * herons).abs())
  keep_least(edit left, ((west, east)) => max((west - west_tip).abs(), (east - east_tip).abs()))
  keep_least(edit left, ends => ends.0)
  keep_least(edit left, ends => ends.1)
  (west_end, east_end) = left[0]
  expected = Ending {
    ends: Ends { west: west_end, east: east_end },
    is_exact: west_end * oars == east_end * herons,
  }

  (host, guest) = (level_at(:west, west_tip, spans_left), level_at(:east, east_tip, spans_left))
  expect best(host, east_tip, Ratio { mine: herons, theirs: oars }) == expected
  expect best(guest, west_tip, Ratio { mine: oars, theirs: herons }) == expected
}

fn keep_least(edit left: List<(Int, Int)>, measure: fn((Int, Int)) -> Int) {
  least = left.map(ends => measure(ends)).min()
  left.retain(ends => measure(ends) == least)
}
