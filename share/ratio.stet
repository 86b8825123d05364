// The exact conversions that a builder's notes leave open. Of how games are dealt, this uses only
// what builders are told: that the units are different, and from 3 to 9 pebbles.
import ./conversion { Pair }
import ./terms { largest_unit, smallest_unit }

pub type Term = Int where 1 <= it <= largest_unit

// `mine` of my units are as high as `theirs` of my partner's, as in "7 herons = 5 oars".
pub data Ratio { mine: Term, theirs: Term }

// Whether this is the conversion between units of these sizes.
pub spec fn Ratio.is_true_of(self, my_unit: Int, their_unit: Int) -> Bool {
  @mine * my_unit == @theirs * their_unit
}

spec fn could_be_the_units(my_unit: Int, their_unit: Int, pairs: [Pair]) -> Bool {
  3 <= my_unit <= 9
    and 3 <= their_unit <= 9
    and my_unit != their_unit
    and every pair in pairs { pair.fits(my_unit, their_unit) }
}

// Every conversion that could give both readings of each survey, in lowest terms and rising order.
pub fn fitting(pairs: [Pair]) -> List<Ratio> {
  claim every ratio: Ratio { result.has(ratio) == ratio.is_listed(pairs) }
  claim every i in 1..result.size {
    result[i - 1].mine * result[i].theirs <= result[i].mine * result[i - 1].theirs
  }

  var found = List<Ratio>()
  for mine in 1..=largest_unit {
    invariant every tried: Ratio {
      found.has(tried) == (tried.mine < mine and tried.is_listed(pairs))
    }

    for theirs in 1..=largest_unit {
      invariant every tried: Ratio {
        found.has(tried)
          == ((tried.mine < mine or (tried.mine == mine and tried.theirs < theirs))
            and tried.is_listed(pairs))
      }

      ratio = Ratio { mine, theirs }
      if ratio.is_listed(pairs) { found.push(ratio) }
    }
  }

  found.sorted_by(ratio => ratio.rank())
}

fn Ratio.is_listed(self, pairs: [Pair]) -> Bool {
  @is_in_lowest_terms() and @has_units() and @explains(pairs)
}

// These are all the primes that a Term can be.
fn Ratio.is_in_lowest_terms(self) -> Bool {
  [2, 3, 5, 7].all(prime => @mine % prime != 0 or @theirs % prime != 0)
}

// Whether two different units can be in this ratio. It tries the largest that aren't too large.
fn Ratio.has_units(self) -> Bool {
  multiple = largest_unit / max(@mine, @theirs)
  @mine != @theirs and multiple * min(@mine, @theirs) >= smallest_unit
}

// Only the units' ratio decides whether they fit, so this takes them to be as small as it allows.
fn Ratio.explains(self, pairs: [Pair]) -> Bool {
  pairs.all(pair => {
    (my_foot, their_foot) = (pair.mine * @theirs, pair.theirs * @mine)
    my_foot < their_foot + @mine and their_foot < my_foot + @theirs
  })
}

// Every Term divides this, so ranks are compared with no rounding.
const common_multiple = 2_520

fn Ratio.rank(self) -> Int { @mine * (common_multiple / @theirs) }

// If the readings are right, the true conversion is listed. `heights` has each landmark's true
// height.
pub proof fn the_truth_is_listed(pairs: [Pair], heights: [Int], my_unit: Int, their_unit: Int) {
  require 3 <= my_unit <= 9 and 3 <= their_unit <= 9 and my_unit != their_unit
  require pairs.size == heights.size
  require every i, pair in pairs {
    pair.mine * my_unit <= heights[i] < (pair.mine + 1) * my_unit
      and pair.theirs * their_unit <= heights[i] < (pair.theirs + 1) * their_unit
  }

  claim any ratio in fitting(pairs) { ratio.is_true_of(my_unit, their_unit) }

  factor = [4, 3, 2].first_where(it => my_unit % it == 0 and their_unit % it == 0) else 1
  truth = Ratio { mine: their_unit / factor, theirs: my_unit / factor }
  prove truth.is_true_of(my_unit, their_unit) and truth.is_listed(pairs) by {
    cases my_unit
    cases their_unit
  }

  prove fitting(pairs).has(truth)
}

// Nothing is listed unless two different units in that ratio could have given all the readings.
pub proof fn what_is_listed_fits(pairs: [Pair], ratio: Ratio) {
  require fitting(pairs).has(ratio)
  claim any my_unit: Int, their_unit: Int {
    ratio.is_true_of(my_unit, their_unit) and could_be_the_units(my_unit, their_unit, pairs)
  }

  multiple = 9 / max(ratio.mine, ratio.theirs)
  (mine, theirs) = (multiple * ratio.theirs, multiple * ratio.mine)
  prove ratio.is_true_of(mine, theirs) and could_be_the_units(mine, theirs, pairs) by {
    cases ratio.mine
    cases ratio.theirs
  }
}
