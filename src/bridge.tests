import ./deal { small_deal }

// The small deal, after a round for each pair of rises.
pub fn built(rises: [(Rise, Rise)]) -> Bridge {
  var bridge = Bridge(small_deal())
  for index, (west, east) in rises {
    bridge.place(:west, index + 1, west)
    bridge.place(:east, index + 1, east)
  }

  bridge
}

test "a round is built once both have placed, in either order" {
  var bridge = built([])
  first = each(Side.west, :east)
  bridge.place(first, 1, if first is :west { 2 } else { -1 })
  expect bridge.round() == 1 and bridge.tip(:west) == 12 and bridge.tip(:east) == 11
  bridge.place(first.other(), 1, if first is :west { -1 } else { 2 })
  expect bridge.round() == 2 and bridge.tip(:west) == 14 and bridge.tip(:east) == 10
}

test "the gap is in pebbles, and not in either unit" {
  expect built([(1, 0), (1, -2), (0, 1)]).gap() == 0
  expect built([(0, 0), (0, 0), (0, 1)]).gap() == -24  // Both tips are at 12.
  expect built([(3, -1), (0, 0), (0, 0)]).gap() == 5
}

test "nobody places twice, in another round, or after the finish" {
  var bridge = built([(0, 0)])
  bridge.place(:west, 2, 1)
  expect bridge.place(:west, 2, 3) fails e and e.message.contains("already placed")
  expect bridge.place(:east, each(0, 1, 3), 3) fails e and e.message.contains("round is over")
  var finished = built([(0, 0), (0, 0), (0, 0)])
  expect finished.place(:west, 4, 0) fails e and e.message.contains("already finished")
}

test "a builder takes back only their own span, and only until it's built" {
  var bridge = built([])
  bridge.place(:west, 1, 3)
  bridge.take_back(:east, 1)
  expect bridge.has_placed(:west)
  bridge.take_back(:west, 1)
  bridge.place(:east, 1, 0)
  bridge.place(:west, 1, -2)
  expect bridge.tip(:west) == 10
  expect bridge.take_back(:west, 1) fails e and e.message.contains("already built")
}

test "a change that no move could make doesn't follow" {
  earlier = built([(1, 1)])
  var waiting = copy earlier, redealt = copy earlier
  waiting.place(:east, 2, 2)
  redealt.deal.skyline.crag = 401
  expect waiting.follows(earlier, :east) and built([(1, 1), (0, 2)]).follows(waiting, :west)

  expect not waiting.follows(earlier, :west)                  // It places a partner's span.
  expect not earlier.follows(waiting, :west)                  // It takes back a partner's span.
  expect not built([(1, 1), (0, 3)]).follows(waiting, :west)  // It changes a partner's span.
  expect not built([(1, 1), (0, 2)]).follows(earlier, :west)  // It doesn't wait for a partner.
  expect not built([(2, 1), (0, 2)]).follows(waiting, :west)  // It changes a built span.
  expect not built([]).follows(earlier, :west)
  expect not redealt.follows(earlier, :west)
}

expect can_meet_exactly(small_deal())
