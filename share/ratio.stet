// The exact conversions that a builder's notes leave open. Of how games are dealt, this uses only
// what builders are told: that the units are different, and from 3 to 9 pebbles.
import ./conversion { Pair }
import ./terms { largest_unit, smallest_unit }

pub type Term = Int where 1 <= it <= largest_unit

// `mine` of my units are as high as `theirs` of my partner's, as in "7 herons = 5 oars".
pub data Ratio { mine: Term, theirs: Term }

// Every conversion that could give both readings of each survey, in lowest terms and rising order.
pub fn fitting(pairs: [Pair]) -> List<Ratio> {
  var found = List<Ratio>()
  for mine in 1..=largest_unit {
    for theirs in 1..=largest_unit {
      ratio = Ratio { mine, theirs }
      if ratio.is_in_lowest_terms() and ratio.has_units() and ratio.explains(pairs) {
        found.push(ratio)
      }
    }
  }

  found.sorted_by(ratio => ratio.rank())
}

// These are all the primes that a Term can be.
fn Ratio.is_in_lowest_terms(self) -> Bool {
  [2, 3, 5, 7].all(prime => @mine % prime != 0 or @theirs % prime != 0)
}

// Whether two different units can be in this ratio. It tries the largest that aren't too large.
fn Ratio.has_units(self) -> Bool {
  multiple = largest_unit / max(@mine, @theirs)
  @mine != @theirs and multiple * min(@mine, @theirs) >= smallest_unit
}

// Only the units' ratio decides whether they fit, so this takes them to be as small as it allows.
fn Ratio.explains(self, pairs: [Pair]) -> Bool {
  pairs.all(pair => {
    (my_foot, their_foot) = (pair.mine * @theirs, pair.theirs * @mine)
    my_foot < their_foot + @mine and their_foot < my_foot + @theirs
  })
}

// Every Term divides this, so ranks are compared with no rounding.
const common_multiple = 2_520

fn Ratio.rank(self) -> Int { @mine * (common_multiple / @theirs) }
