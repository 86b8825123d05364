// The only ways to look at a bridge from outside its module.
part of bridge

pub fn Bridge.sight(self, side: Side) -> Sight {
  // The half is this builder's own bank, and the spans that they built, in order.
  claim result.side == side and result.spans == @deal.spans
  claim result.half.bank == @deal.bank(side).height and result.half.rises.size == @rounds.size
  claim every i, built in @rounds {
    result.half.rises[i] == if side is :west { built.west } else { built.east }
  }

  // Each survey gives this builder a reading of its landmark in their own unit, rounded down.
  spec unit = @deal.bank(side).unit
  claim result.readings.size == @surveys.size
  claim every i, reading in result.readings {
    reading.landmark == @surveys[i].landmark
      and reading.height * unit <= @deal.true_height(reading.landmark) < (reading.height + 1) * unit
  }

  Sight {
    side,
    spans: @deal.spans,
    half: @half(side),
    placed: @placed_by(side),
    partner_unit_name: @deal.bank(side.other()).unit_name,
    has_partner_placed: @placed_by(side.other()) is not none,
    readings: @surveys.map(survey => Reading {
      landmark: survey.landmark,
      round: survey.round,
      height: @deal.reading(side, survey.landmark),
    }),
    own_suggestion: @suggested_by(side),
    partners_suggestion: @suggested_by(side.other()),
  }
}

fn Bridge.half(self, side: Side) -> Half {
  bank = @deal.bank(side)
  Half { unit_name: bank.unit_name, bank: bank.height, rises: @rounds.map(it => it.rise(side)) }
}

pub fn Bridge.reveal(self) -> Reveal? {
  claim (result is not none) == (@rounds.size == @deal.spans)

  // The miss is the distance between the tips of the very halves that are shown.
  claim if result is some(shown) {
    shown.miss == (shown.west.tip() - shown.east.tip()).abs()
      and shown.west == TrueHalf { half: @sight(:west).half, unit: @deal.west.unit }
      and shown.east == TrueHalf { half: @sight(:east).half, unit: @deal.east.unit }
  }

  // The nearest meeting is one that they could have built, and no other is nearer to both tips.
  claim if result is some(shown) {
    @deal.can_meet_at(shown.nearest_meeting.west, shown.nearest_meeting.east)
      and shown.nearest_meeting.pebbles == shown.nearest_meeting.west * @deal.west.unit
  }

  claim if result is some(shown) {
    every west_tip: Int, east_tip: Int {
      if @deal.can_meet_at(west_tip, east_tip) {
        farther_tip(shown, shown.nearest_meeting.pebbles)
          <= farther_tip(shown, west_tip * @deal.west.unit)
      }
    }
  }

  // Each survey is shown with its landmark's true height, and the readings that they were given.
  claim if result is some(shown) {
    shown.surveys.size == @surveys.size and every i, survey in shown.surveys {
      survey.landmark == @surveys[i].landmark
        and survey.measure.pebbles == @deal.true_height(survey.landmark)
        and survey.measure.west == @sight(:west).readings[i].height
        and survey.measure.east == @sight(:east).readings[i].height
    }
  }

  if not @is_finished() { return none }
  Reveal {
    west: TrueHalf { half: @half(:west), unit: @deal.west.unit },
    east: TrueHalf { half: @half(:east), unit: @deal.east.unit },
    miss: @gap().abs(),
    surveys: @surveys.map(survey => TrueSurvey {
      landmark: survey.landmark,
      measure: @measure(@deal.true_height(survey.landmark)),
    }),
    nearest_meeting: @measure(@nearest_meeting()),
  }
}

// How far a true height is from whichever tip is farther from it.
spec fn farther_tip(shown: Reveal, pebbles: Int) -> Int {
  max((pebbles - shown.west.tip()).abs(), (pebbles - shown.east.tip()).abs())
}

fn Bridge.measure(self, pebbles: Int) -> Measure {
  Measure { pebbles, west: pebbles / @deal.west.unit, east: pebbles / @deal.east.unit }
}

fn Bridge.nearest_meeting(self) -> Int {
  claim @deal.can_meet_at(result / @deal.west.unit, result / @deal.east.unit)

  prove @deal.can_meet_at(@deal.west.meeting, @deal.east.meeting)  // so there's at least one
  both_tips = @tip(:west) * @deal.west.unit + @tip(:east) * @deal.east.unit
  @deal.meetings().min_by(height => (2 * Int(height) - both_tips).abs()) else never
}

// This lists all that a builder is meant to know of an unfinished bridge, for secrecy.stet. It
// leaves out the size of each unit, every true height, and the partner's bank, spans and readings.
// Its body mustn't call `sight`, or a leak there would excuse itself.
pub fn Bridge.differs_only_in_secrets(self, other: Bridge, side: Side) -> Bool {
  claim if result { identical(@sight(side), other.sight(side)) }
  claim if result { @reveal() is none and other.reveal() is none }

  (own, others) = (@deal.bank(side), other.deal.bank(side))
  @rounds.size < @deal.spans
    and @deal.spans == other.deal.spans
    and @deal.west.unit_name == other.deal.west.unit_name
    and @deal.east.unit_name == other.deal.east.unit_name
    and own.height == others.height
    and @rounds.map(it => it.rise(side)) == other.rounds.map(it => it.rise(side))
    and @placed?.side == other.placed?.side
    and (@placed?.side != side or @placed == other.placed)
    and @suggestion == other.suggestion
    and @surveys == other.surveys
    and @surveys.all(it => {
      @deal.true_height(it.landmark) / own.unit == other.deal.true_height(it.landmark) / others.unit
    })
}
