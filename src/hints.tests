// What a builder is shown can hint at what they aren't. These tests measure how much, for someone
// who has studied a great many deals. They know nothing of how `draw` works.
import ../share/terms { Landmark, Side, Spans, fewest_spans, most_spans }
import ./deal
import ./deal { Deal }

// The test runner keeps each random number, and has no room for those of 300,000 deals.
pub fn many_deals(spans: Spans, count: Size) -> List<Deal> {
  List.filled_by(count, _ => deal.draw(spans))
}

// For each clue, how often each secret came with it.
fn tally(deals: [Deal], clue: fn(Deal) -> Int, secret: fn(Deal) -> Int) -> Map<Int, Map<Int, Int>> {
  var counts = Map<Int, Map<Int, Int>>()
  for dealt in deals {
    counts.get_or_insert(clue(dealt), Map()).get_or_insert(secret(dealt), 0) += 1
  }

  counts
}

// The percentage of these deals in which the best guess from the clue is right.
fn guessed(deals: [Deal], clue: fn(Deal) -> Int, secret: fn(Deal) -> Int) -> Int {
  100 * tally(deals, clue, secret).values().sum(counts => counts.values().max() else 0) / deals.size
}

// The clues that only ever came with one secret.
fn giveaways(deals: [Deal], clue: fn(Deal) -> Int, secret: fn(Deal) -> Int) -> List<Int> {
  tally(deals, clue, secret).filter((_, secrets) => secrets.size < 2).keys()
}

fn both_units(dealt: Deal) -> Int { 10 * dealt.west.unit + dealt.east.unit }
fn meeting_height(dealt: Deal) -> Int { dealt.west.meeting * dealt.west.unit }

// It takes this many deals to see the rarest banks.
test "no bank, however high or low, gives away the partner's unit or the meeting's true height" {
  set_time_limit(2m)
  deals = many_deals(each(fewest_spans..=most_spans), 100_000)
  for side in Side.all {
    expect giveaways(deals, it => it.bank(side).height, it => it.bank(side.other()).unit) == []
    expect giveaways(deals, it => it.bank(side).height, meeting_height) == []
  }
}

// Each limit below is a few points above what the deal gives today, at its worst number of spans.
// With no clue at all, the best guess at a unit is right in 20% of games, and at both in 3%.
test "a bank is only a hint at the units, and at the meeting's true height" {
  deals = many_deals(each(fewest_spans..=most_spans), 30_000)
  for side in Side.all {
    expect guessed(deals, it => it.bank(side).height, it => it.bank(side).unit) <= 57
    expect guessed(deals, it => it.bank(side).height, it => it.bank(side.other()).unit) <= 30
    expect guessed(deals, it => it.bank(side).height, both_units) <= 17
    expect guessed(deals, it => it.bank(side).height, meeting_height) <= 26
  }
}

test "a builder's own reading is only a hint at the units" {
  deals = many_deals(5, 30_000)
  for side in Side.all {
    for landmark in Landmark.all {
      expect guessed(deals, it => it.reading(side, landmark), it => it.bank(side).unit) <= 57
      expect guessed(deals, it => it.reading(side, landmark), both_units) <= 17
    }
  }
}

fn own_numbers(dealt: Deal, side: Side) -> Int {
  1_000_000 * dealt.bank(side).height
    + 1_000 * dealt.reading(side, :mill)
    + dealt.reading(side, :tower)
}

// These clues seldom come twice, so `guessed` overrates them. Counted over every possible deal, the
// figures are at most 76% and 27%.
test "a bank and two readings say much about a builder's own unit, and less about the conversion" {
  set_time_limit(2m)
  deals = many_deals(each(3, 5, 8), 100_000)
  for side in Side.all {
    expect guessed(deals, it => own_numbers(it, side), it => it.bank(side).unit) <= 82
    expect guessed(deals, it => own_numbers(it, side), both_units) <= 52
  }
}

fn both_names(dealt: Deal) -> Int { 10 * Int(dealt.west.unit_name) + Int(dealt.east.unit_name) }

test "the units' names, and which bank is yours, are no hint at all" {
  deals = many_deals(5, 30_000)
  expect guessed(deals, both_names, it => it.west.unit) <= 22
  expect guessed(deals, both_names, it => it.east.unit) <= 22
  expect guessed(deals, both_names, both_units) <= 6
  expect guessed(deals, both_names, it => if it.west.height > it.west.meeting { 1 } else { 0 })
    <= 54
}
