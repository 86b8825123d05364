import ./deal { Bank, Skyline, small_deal }

// The small deal, after a round for each pair of rises.
pub fn built(rises: [(Rise, Rise)]) -> Bridge {
  var bridge = Bridge(small_deal())
  for index, (west, east) in rises {
    bridge.place(:west, index + 1, west)
    bridge.place(:east, index + 1, east)
  }

  bridge
}

test "a round is built once both have placed, in either order" {
  var bridge = built([])
  first = each(Side.west, :east)
  bridge.place(first, 1, if first is :west { 2 } else { -1 })
  expect bridge.round() == 1 and bridge.tip(:west) == 12 and bridge.tip(:east) == 11
  bridge.place(first.other(), 1, if first is :west { -1 } else { 2 })
  expect bridge.round() == 2 and bridge.tip(:west) == 14 and bridge.tip(:east) == 10
}

test "the gap is in pebbles, and not in either unit" {
  expect built([(1, 0), (1, -2), (0, 1)]).gap() == 0
  expect built([(0, 0), (0, 0), (0, 1)]).gap() == -24  // Both tips are at 12.
  expect built([(3, -1), (0, 0), (0, 0)]).gap() == 5
}

test "nobody places twice, in another round, or after the finish" {
  var bridge = built([(0, 0)])
  bridge.place(:west, 2, 1)
  expect bridge.place(:west, 2, 3) fails e and e.message.contains("already placed")
  expect bridge.place(:east, each(0, 1, 3), 3) fails e and e.message.contains("round is over")
  var finished = built([(0, 0), (0, 0), (0, 0)])
  expect finished.place(:west, 4, 0) fails e and e.message.contains("already finished")
}

test "a builder takes back only their own span, and only until it's built" {
  var bridge = built([])
  bridge.place(:west, 1, 3)
  bridge.take_back(:east, 1)
  expect bridge.placed_by(:west) is not none
  bridge.take_back(:west, 1)
  bridge.place(:east, 1, 0)
  bridge.place(:west, 1, -2)
  expect bridge.tip(:west) == 10
  expect bridge.take_back(:west, 1) fails e and e.message.contains("already built")
}

test "a change that no move could make doesn't follow" {
  earlier = built([(1, 1)])
  var waiting = copy earlier, redealt = copy earlier
  waiting.place(:east, 2, 2)
  redealt.deal.skyline.crag = 401
  expect waiting.follows(earlier, :east) and built([(1, 1), (0, 2)]).follows(waiting, :west)

  expect not waiting.follows(earlier, :west)                  // It places a partner's span.
  expect not earlier.follows(waiting, :west)                  // It takes back a partner's span.
  expect not built([(1, 1), (0, 3)]).follows(waiting, :west)  // It changes a partner's span.
  expect not built([(1, 1), (0, 2)]).follows(earlier, :west)  // It doesn't wait for a partner.
  expect not built([(2, 1), (0, 2)]).follows(waiting, :west)  // It changes a built span.
  expect not built([]).follows(earlier, :west)
  expect not redealt.follows(earlier, :west)
}

pub fn agree(edit bridge: Bridge, landmark: Landmark) {
  for side in Side.all { bridge.survey(side, bridge.round(), landmark) }
}

test "a survey is spent only when both name the same landmark" {
  var bridge = built([])
  bridge.survey(:west, 1, :willow)
  bridge.survey(:west, 1, :willow)
  bridge.survey(:east, 1, :mill)
  expect bridge.sight(:west).surveys_left() == 2
  bridge.survey(:west, 1, :mill)
  expect bridge.sight(:west).readings == [Reading { landmark: :mill, round: 1, height: 14 }]
  expect bridge.sight(:east).readings == [Reading { landmark: :mill, round: 1, height: 10 }]
  expect bridge.suggestion is none
}

test "a suggestion ends with its round, or when whoever made it withdraws it" {
  var bridge = built([])
  bridge.survey(:west, 1, :willow)
  bridge.withdraw_suggestion(:east, 1)
  expect bridge.suggestion is not none
  if each(false, true) {
    bridge.withdraw_suggestion(:west, 1)
  } else {
    for side in Side.all { bridge.place(side, 1, 0) }
  }

  expect bridge.suggestion is none
}

test "there are two surveys, one to a round, of landmarks that are in sight" {
  var bridge = built([])
  expect bridge.survey(:west, 1, :crag) fails e and e.message.contains("until round 3")
  agree(edit bridge, :willow)
  expect bridge.survey(:west, 1, :mill) fails e and e.message.contains("one survey in a round")
  for side in Side.all { bridge.place(side, 1, 0) }
  expect bridge.survey(:west, 2, :willow) fails e and e.message.contains("already surveyed")
  expect bridge.survey(:west, 1, :tower) fails e and e.message.contains("round is over")
  agree(edit bridge, :tower)
  for side in Side.all { bridge.place(side, 2, 0) }
  expect bridge.survey(:west, 3, :crag) fails e and e.message.contains("no surveys left")
}

test "nobody forges a partner's agreement, or wins back a survey" {
  earlier = built([])
  var suggested = copy earlier, surveyed = copy earlier
  suggested.survey(:east, 1, :mill)
  agree(edit surveyed, :mill)
  expect suggested.follows(earlier, :east) and surveyed.follows(suggested, :west)
  expect not suggested.follows(earlier, :west) and not surveyed.follows(suggested, :east)
  expect not surveyed.follows(earlier, :west) and not earlier.follows(surveyed, :west)
}

test "the truth is shown only after the last span" {
  var bridge = built([(3, 0)])
  agree(edit bridge, :tower)
  for side in Side.all { bridge.place(side, 2, 3) }
  bridge.place(:west, 3, 1)
  expect bridge.reveal() is none
  bridge.place(:east, 3, -1)

  shown = bridge.reveal() else panic("it's finished")
  expect shown.west.heights() == [60, 75, 90, 95] and shown.east.heights() == [77, 77, 98, 91]
  expect shown.miss == 4
  expect shown.surveys.map(it => it.measure) == [Measure { pebbles: 139, west: 27, east: 19 }]
  expect shown.nearest_meeting == Measure { pebbles: 105, west: 21, east: 15 }
}

// The small deal's halves can meet at 35, 70 and 105 pebbles.
test "the nearest meeting goes by both tips" {
  // West ends at 95 and east at 63, and then west at 60 and east at 126.
  expect built([(3, -2), (3, 0), (1, 0)]).reveal()?.nearest_meeting.pebbles == 70
  expect built([(0, 3), (0, 3), (0, 1)]).reveal()?.nearest_meeting.pebbles == 105

  // Here west is nearest to 35 and east to 105.
  expect built([(-3, 3), (-2, 1), (0, 0)]).reveal()?.nearest_meeting.pebbles == 70
}

// The proof in secrecy.stet would say nothing if no two bridges could differ only in secrets.
test "games with other units, and another east half, look the same from the west" {
  var first = built([(1, 3)])
  var second = Bridge(Deal {
    spans: 3,
    west: Bank { unit_name: :heron, unit: 9, height: 12, meeting: 16 },
    east: Bank { unit_name: :oar, unit: 4, height: 40, meeting: 36 },
    skyline: Skyline { willow: 60, mill: 61, tower: 200, crag: 333 },
  })

  second.place(:west, 1, 1)
  second.place(:east, 1, -2)
  agree(edit first, :willow)
  agree(edit second, :willow)
  first.place(:east, 2, 1)
  second.place(:east, 2, 0)
  expect first.differs_only_in_secrets(second, :west) and first.sight(:west) == second.sight(:west)
  expect not first.differs_only_in_secrets(second, :east)
}

expect can_meet_exactly(small_deal())
