// An exact meeting is always possible, but that's no use unless builders can find it. Here two of
// them pool what they see, and reason from that alone.
import ../share/sight { Sight }
import ../share/terms { Landmark, Rise, Spans }
import ./bridge { Bridge, agree }
import ./deal

// The sizes of the two units that best fit the newest readings, or else the banks.
fn guess_units(west: Sight, east: Sight) -> (Int, Int) {
  west_clue = F64(west.readings.last()?.height else west.half.bank) + 0.5
  east_clue = F64(east.readings.last()?.height else east.half.bank) + 0.5
  var guesses = List<(Int, Int)>()
  for west_unit in 3..=9 {
    for east_unit in 3..=9 {
      if west_unit != east_unit { guesses.push((west_unit, east_unit)) }
    }
  }

  guesses.min_by(it => (F64(it.0) * west_clue / (F64(it.1) * east_clue)).ln().abs()) else never
}

// Both head for the meeting that's the fewest units away, if that guess is right.
fn choose_rises(west: Sight, east: Sight) -> (Rise, Rise) {
  (west_unit, east_unit) = guess_units(west, east)
  ways =
    List.filled_by(100, n => (n * east_unit - west.half.tip(), n * west_unit - east.half.tip()))
  (west_way, east_way) = ways.min_by(it => max(it.0.abs(), it.1.abs())) else never
  (west_way.clamp(-3, 3), east_way.clamp(-3, 3))
}

// Out of 200 games, in which these landmarks are surveyed as soon as they're in sight.
fn exact_meetings(spans: Spans, landmarks: [Landmark]) -> Int {
  var count = 0
  for _ in 0..200 {
    var bridge = Bridge(deal.draw(spans))
    for round in 1..=spans {
      for landmark in landmarks {
        if bridge.sight(:west).prospect(landmark) is :open { agree(edit bridge, landmark) }
      }

      (west_rise, east_rise) = choose_rises(bridge.sight(:west), bridge.sight(:east))
      bridge.place(:west, round, west_rise)
      bridge.place(:east, round, east_rise)
    }

    if bridge.reveal()?.miss == 0 { count += 1 }
  }

  count
}

test "careful builders usually meet, and need their surveys to do it" {
  spans: Spans = each(3, 5, 8)
  expect exact_meetings(spans, [:mill, :tower]) >= 130
  expect exact_meetings(spans, []) <= 20
}
