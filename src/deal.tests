import ../share/terms { fewest_spans, most_spans }

// A game of three spans. West has 12 herons (60 pebbles), and east has 11 oars (77). They can meet
// at 70 pebbles, which is 14 herons or 10 oars.
pub fn small_deal() -> Deal {
  Deal {
    spans: 3,
    west: Bank { unit_name: :heron, unit: 5, height: 12, meeting: 14 },
    east: Bank { unit_name: :oar, unit: 7, height: 11, meeting: 10 },
    skyline: Skyline { willow: 34, mill: 70, tower: 139, crag: 400 },
  }
}

test "a survey rounds down, even when the next unit is nearer" {
  dealt = small_deal()
  expect Landmark.all.map(landmark => dealt.reading(:west, landmark)) == [6, 14, 27, 80]
  expect Landmark.all.map(landmark => dealt.reading(:east, landmark)) == [4, 10, 19, 57]
}

// West reaches from 15 to 105 pebbles, and east from 14 to 140.
expect small_deal().meetings() == [35, 70, 105]

// This ignores the deal's own `meeting`, and searches as a builder who knew everything would.
test "a search finds an exact meeting in every deal" {
  spans = each(fewest_spans..=most_spans)
  for _ in 0..300 {
    dealt = draw(spans)
    Deal { west, east, .. } = dealt
    var meetings = 0
    for west_tip in west.height - 3 * spans..=west.height + 3 * spans {
      for east_tip in east.height - 3 * spans..=east.height + 3 * spans {
        if west_tip * west.unit == east_tip * east.unit { meetings += 1 }
      }
    }

    expect meetings >= 1 and dealt.meetings().size == meetings
  }
}

test "a unit of any name, on either side, can have any size" {
  var seen = Set<(Side, UnitName, Int)>()
  for _ in 0..3000 {
    dealt = draw(5)
    for side in Side.all {
      seen.add((side, dealt.bank(side).unit_name, dealt.bank(side).unit))
    }
  }

  expect seen.size == 2 * 8 * 7
}
