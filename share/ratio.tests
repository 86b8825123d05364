fn terms(pairs: [Pair]) -> List<(Int, Int)> {
  fitting(pairs).map(ratio => (Int(ratio.mine), Int(ratio.theirs)))
}

test "conversions are listed once each, in lowest terms and rising order" {
  expect terms([Pair { mine: 16, theirs: 11 }]) == [(7, 5), (3, 2)]
  expect terms([Pair { mine: 11, theirs: 16 }]) == [(2, 3), (5, 7)]
  expect terms([Pair { mine: 16, theirs: 8 }]) == [(9, 5), (2, 1)]
  expect terms([Pair { mine: 16, theirs: 16 }]).is_empty()
  expect terms([Pair { mine: 16, theirs: 11 }, Pair { mine: 27, theirs: 19 }]) == [(7, 5)]
  expect terms([Pair { mine: 9_999, theirs: 3_333 }]) == [(3, 1)]
  expect terms([Pair { mine: 40, theirs: 10 }]).is_empty()
}

// Tries every two units on every height, and calls none of the notebook's code.
fn by_trial(pairs: [Pair]) -> List<(Int, Int)> {
  var found = List<(Int, Int)>()
  for my_unit in 3..=9 {
    for their_unit in 3..=9 {
      could_give = pairs.all(pair => {
        heights = List.filled_by(my_unit, extra => pair.mine * my_unit + extra)
        heights.any(height => height / their_unit == pair.theirs)
      })

      if my_unit == their_unit or not could_give { continue }
      factor = [4, 3, 2].first_where(it => my_unit % it == 0 and their_unit % it == 0) else 1
      lowest = (their_unit / factor, my_unit / factor)
      if not found.has(lowest) { found.push(lowest) }
    }
  }

  found.sort_with((one, other) => one.0 * other.1 < other.0 * one.1)
  found
}

test "the list agrees with trying every two units, for one survey or two" {
  for mine in 1..=40 {
    for theirs in 1..=40 {
      pair = Pair { mine, theirs }
      expect terms([pair]) == by_trial([pair])
      both = [Pair { mine: 6, theirs: 4 }, pair]
      expect terms(both) == by_trial(both)
    }
  }
}
