// The words for a miss.

pub fn pebbles(count: Int) -> Text { count.with_noun("pebble", "pebbles") }

pub table verdict(miss: Int) -> Str {
  0      => "A perfect meeting"
  1..=2  => "A bump in the road"
  3..=7  => "Mind the step"
  8..=20 => "Bring a ladder"
  else   => "Two fine diving boards"
}

test verdict {
  2  => "A bump in the road"
  3  => "Mind the step"
  8  => "Bring a ladder"
  21 => "Two fine diving boards"
}
