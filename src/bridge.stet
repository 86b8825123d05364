// The game itself, with no accounts or storage in it. Its fields are private, so the rest of the
// server can only make legal moves, and see what showing.stet shows.
part rounds
part showing
part surveying

must only panic explicitly

import calls
import server/store
import ../share/reveal { Measure, Reveal, TrueHalf, TrueSurvey }
import ../share/sight { Half, Prospect, Reading, Sight }
import ../share/terms { Landmark, Rise, Side, steepest, surveys_per_game }
import ./deal { Deal }

// The two spans that were built in one round.
data Round { west: Rise, east: Rise }

fn Round.rise(self, side: Side) -> Rise {
  match side {
    :west => @west
    :east => @east
  }
}

// The first span to be placed in a round waits for the other, and then both are built.
data Placed { side: Side, rise: Rise }

data Survey { landmark: Landmark, round: Int }

// A landmark that one builder wants to survey, if the other agrees.
data Suggestion { side: Side, landmark: Landmark }

pub type Bridge {
  deal: Deal,
  rounds: List<Round> = [],
  placed: Placed? = none,
  surveys: List<Survey> = [],
  suggestion: Suggestion? = none,
} where rounds.size <= deal.spans and surveys.size <= surveys_per_game

pub Bridge is store.Row

pub fn Bridge.new(deal: Deal) -> Bridge { Bridge { deal } }

// The round that's being played, counted from 1.
fn Bridge.round(self) -> Int { @rounds.size + 1 }

// Whether this is a new bridge with that many spans, in which nobody has moved.
pub fn Bridge.is_fresh(self, spans: Int) -> Bool { self == Bridge(@deal) and @deal.spans == spans }

pub fn Bridge.is_finished(self) -> Bool { @rounds.size == @deal.spans }

// That builder's span for this round, while it waits for their partner's.
fn Bridge.placed_by(self, side: Side) -> Rise? {
  if @placed is some(placed) and placed.side == side { placed.rise } else { none }
}

// The height of the end of one half, in its own units.
fn Bridge.tip(self, side: Side) -> Int {
  claim result == @deal.bank(side).height + @rounds.sum(round => round.rise(side))
  claim (result - @deal.bank(side).height).abs() <= @rounds.size * steepest

  @deal.bank(side).height + @rounds.sum(round => round.rise(side))
}

// How many pebbles the west tip is above the east one. It's negative if it's below.
fn Bridge.gap(self) -> Int {
  @tip(:west) * @deal.west.unit - @tip(:east) * @deal.east.unit
}

pub fn Bridge.place(edit self, side: Side, round: Int, rise: Rise) {
  claim succeeds
    == (not old @is_finished() and round == old @round() and old @placed_by(side) is none)
  claim if fails { identical(self, old self) }
  claim if succeeds { @follows(old self, side) }
  claim if succeeds and old @placed is none { @placed == Placed { side, rise } }
  claim if succeeds and old @placed is some(first) {
    @tip(side) == old @tip(side) + rise and @tip(first.side) == old @tip(first.side) + first.rise
  }

  @check_round(:move, round)
  if @placed_by(side) is not none {
    fail calls.invalid("You've already placed this span. Take it back if you want to change it.")
  }

  first = @placed.take() else {
    @placed = Placed { side, rise }
    return
  }

  @suggestion = none
  @rounds.push(match side {
    :west => Round { west: rise, east: first.rise }
    :east => Round { west: first.rise, east: rise }
  })
}

pub fn Bridge.take_back(edit self, side: Side, round: Int) {
  claim @follows(old self, side)
  claim succeeds == (not old @is_finished() and round == old @round())
  claim if succeeds { @placed_by(side) is none }

  @check_round(:take_back, round)
  if @placed_by(side) is not none { @placed = none }
}

// Whether one move by `mover` may turn `earlier` into this. The store asks it of every change.
pub fn Bridge.follows(self, earlier: Bridge, mover: Side) -> Bool {
  // The moves and the store's rule both rely on this, so these say what it must never allow.
  claim if result {
    @deal == earlier.deal and earlier.rounds.size <= @rounds.size <= earlier.rounds.size + 1
  }

  claim if result {
    every i, built in earlier.rounds { @rounds[i] == built }
  }

  claim if result {
    every i, survey in earlier.surveys { @surveys.get(i) == survey }
  }

  claim if result and @rounds.size > earlier.rounds.size {
    earlier.placed
      == Placed { side: mover.other(), rise: @rounds[@rounds.size - 1].rise(mover.other()) }
  }

  // Until the round is built, nobody places, changes or takes back their partner's span.
  claim if result and @rounds.size == earlier.rounds.size {
    @placed == earlier.placed
      or (@placed?.side != mover.other() and earlier.placed?.side != mover.other())
  }

  // Nobody spends a survey that their partner didn't ask for, or asks in their partner's name.
  claim if result and @surveys.size > earlier.surveys.size {
    @surveys.size == earlier.surveys.size + 1
      and earlier.suggestion
        == Suggestion { side: mover.other(), landmark: @surveys[@surveys.size - 1].landmark }
  }

  claim if result and @suggestion?.side == mover.other() { @suggestion == earlier.suggestion }

  if earlier.is_finished() { return self == earlier }
  @deal == earlier.deal and @spans_follow(earlier, mover) and @surveys_follow(earlier, mover)
}

fn Bridge.spans_follow(self, earlier: Bridge, mover: Side) -> Bool {
  partners_span = earlier.placed_by(mover.other())
  if @rounds == earlier.rounds { return @placed_by(mover.other()) == partners_span }

  // Otherwise one round has been added, and it has the span that the partner chose.
  newest = @rounds.last() else return false
  @rounds[..@rounds.size - 1] == earlier.rounds
    and partners_span == newest.rise(mover.other())
    and @placed is none
}

// Whatever the deal, there are legal moves that finish the bridge with no miss at all. Nothing but
// a test calls this. It's here to be proved.
pub fn can_meet_exactly(deal: Deal) -> Bool fails nothing {
  claim result

  var bridge = Bridge(deal)
  for built in 0..deal.spans {
    invariant bridge.deal == deal and bridge.rounds.size == built and bridge.placed is none
    invariant (deal.west.meeting - bridge.tip(:west)).abs() <= (deal.spans - built) * steepest
    invariant (deal.east.meeting - bridge.tip(:east)).abs() <= (deal.spans - built) * steepest

    west_rise = (deal.west.meeting - bridge.tip(:west)).clamp(-steepest, steepest)
    east_rise = (deal.east.meeting - bridge.tip(:east)).clamp(-steepest, steepest)
    bridge.place(:west, built + 1, west_rise) catch _ { return false }
    bridge.place(:east, built + 1, east_rise) catch _ { return false }
  }

  bridge.is_finished() and bridge.gap() == 0
}
