// An exact meeting is always possible, but that's no use unless builders can find it. Here two of
// them pool what they see, and reason from that alone.
import ../share/conversion { Pair }
import ../share/ending
import ../share/ratio
import ../share/sight { Sight }
import ../share/terms { Landmark, Rise, Side, Spans }
import ./bridge { Bridge, agree }
import ./deal
import ./hints { many_deals }

// ## Newcomers, who know only what the page tells them

// The sizes of the two units that best fit the newest readings, or else the banks.
fn guess_units(west: Sight, east: Sight) -> (Int, Int) {
  west_clue = F64(west.readings.last()?.height else west.half.bank) + 0.5
  east_clue = F64(east.readings.last()?.height else east.half.bank) + 0.5
  var guesses = List<(Int, Int)>()
  for west_unit in 3..=9 {
    for east_unit in 3..=9 {
      if west_unit != east_unit { guesses.push((west_unit, east_unit)) }
    }
  }

  guesses.min_by(it => (F64(it.0) * west_clue / (F64(it.1) * east_clue)).ln().abs()) else never
}

// Both head for the meeting that's the fewest units away, if that guess is right.
fn choose_rises(west: Sight, east: Sight) -> (Rise, Rise) {
  (west_unit, east_unit) = guess_units(west, east)
  ways =
    List.filled_by(100, n => (n * east_unit - west.half.tip(), n * west_unit - east.half.tip()))
  (west_way, east_way) = ways.min_by(it => max(it.0.abs(), it.1.abs())) else never
  (west_way.clamp(-3, 3), east_way.clamp(-3, 3))
}

// ## Veterans, who know how games are dealt

// For each pair of banks, the two units in every deal that had them.
type Experience = Map<(Int, Int), List<(Int, Int)>>

fn study(spans: Spans) -> Experience {
  var seen: Experience = Map()
  for dealt in many_deals(spans, 100_000) {
    // Neither bank is favored, so each deal teaches its mirror image too.
    for (west, east) in [(dealt.west, dealt.east), (dealt.east, dealt.west)] {
      seen.get_or_insert((west.height, east.height), []).push((west.unit, east.unit))
    }
  }

  seen
}

// Whether each surveyed landmark has a true height that would give both of its readings.
fn fits_readings(west: Sight, east: Sight, west_unit: Int, east_unit: Int) -> Bool {
  for index, reading in west.readings {
    (west_foot, east_foot) = (reading.height * west_unit, east.readings[index].height * east_unit)
    if west_foot >= east_foot + east_unit or east_foot >= west_foot + west_unit { return false }
  }

  true
}

// Both head for the tips that would meet in the most deals like this one.
fn head_for_likeliest(seen: Experience, west: Sight, east: Sight) -> (Rise, Rise) {
  reach = 3 * (west.spans - west.half.rises.size)
  var votes = Map<(Int, Int), Int>()
  for (west_unit, east_unit) in seen.get((west.half.bank, east.half.bank)) else [] {
    if not fits_readings(west, east, west_unit, east_unit) { continue }
    for west_way in -reach..=reach {
      pebbles = (west.half.tip() + west_way) * west_unit
      east_way = pebbles / east_unit - east.half.tip()
      if pebbles % east_unit == 0 and east_way.abs() <= reach {
        votes.get_or_insert((west_way, east_way), 0) += 1
      }
    }
  }

  (west_way, east_way) = votes.keys().max_by(ways => votes.get(ways) else 0) else (0, 0)
  (west_way.clamp(-3, 3), east_way.clamp(-3, 3))
}

// ## How they do

// The percentage of 1,000 games, in which these landmarks are surveyed as soon as they're in sight.
fn exact_meetings(
  spans: Spans,
  landmarks: [Landmark],
  choose: fn(Sight, Sight) -> (Rise, Rise),
) -> Int {
  var count = 0
  for _ in 0..1000 {
    var bridge = Bridge(deal.draw(spans))
    for round in 1..=spans {
      for landmark in landmarks {
        if bridge.sight(:west).prospect(landmark) is :open { agree(edit bridge, landmark) }
      }

      (west_rise, east_rise) = choose(bridge.sight(:west), bridge.sight(:east))
      bridge.place(:west, round, west_rise)
      bridge.place(:east, round, east_rise)
    }

    if bridge.reveal()?.miss == 0 { count += 1 }
  }

  count / 10
}

test "careful newcomers usually meet, and need their surveys to do it" {
  set_time_limit(2m)
  spans: Spans = each(3, 5, 8)
  expect exact_meetings(spans, [:mill, :tower], choose_rises) >= 65
  expect exact_meetings(spans, [], choose_rises) <= 10
}

// README.md gives these figures, so they're held from both sides.
test "veterans meet in about half their games with no survey, and nine in ten with two" {
  set_time_limit(2m)
  spans: Spans = each(3, 5, 8)
  seen = study(spans)
  with_none = exact_meetings(spans, [], (west, east) => head_for_likeliest(seen, west, east))
  with_two =
    exact_meetings(spans, [:mill, :tower], (west, east) => head_for_likeliest(seen, west, east))
  expect 40 <= with_none <= 64
  expect 80 <= with_two <= 98
}

// The notebook's proofs start from right notes. This takes them from real games instead.
test "with right notes, the true conversion is listed, and its ending is the least miss that's left" {
  spans: Spans = each(3, 5, 8)
  side = each(Side.all)
  for _ in 0..100 {
    dealt = deal.draw(spans)
    var bridge = Bridge(dealt)
    planned_in = 1 + Random.below(spans)
    for round in 1..=planned_in {
      landmark = Landmark.all[Random.below(4)]
      if bridge.sight(side).prospect(landmark) is :open { agree(edit bridge, landmark) }
      if round == planned_in { break }
      for mover in Side.all { bridge.place(mover, round, Random.below(7) - 3) }
    }

    (own, partners) = (bridge.sight(side), bridge.sight(side.other()))
    pairs = List.filled_by(own.readings.size, i => {
      Pair { mine: own.readings[i].height, theirs: partners.readings[i].height }
    })

    (my_unit, their_unit) = (dealt.bank(side).unit, dealt.bank(side.other()).unit)
    truths = ratio.fitting(pairs).filter(it => it.mine * my_unit == it.theirs * their_unit)
    expect truths.size == 1
    best = ending.best(own, partners.half.tip(), truths[0]) else panic("there's an ending")

    var misses = List<Int>()
    reach = 3 * (spans - planned_in + 1)
    for my_end in own.half.tip() - reach..=own.half.tip() + reach {
      for their_end in partners.half.tip() - reach..=partners.half.tip() + reach {
        misses.push((my_end * my_unit - their_end * their_unit).abs())
      }
    }

    for round in planned_in..=spans {
      for mover in Side.all {
        way = best.ends.of(mover) - bridge.sight(mover).half.tip()
        bridge.place(mover, round, way.clamp(-3, 3))
      }
    }

    expect bridge.reveal()?.miss == misses.min() and best.is_exact == misses.has(0)
  }
}
