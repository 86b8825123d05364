// The only ways to look at a bridge from outside its module.
part of bridge

pub fn Bridge.sight(self, side: Side) -> Sight {
  // Each survey gives this builder a reading of its landmark in their own unit, rounded down.
  spec unit = @deal.bank(side).unit
  claim result.readings.size == @surveys.size
  claim every i, reading in result.readings {
    reading.landmark == @surveys[i].landmark
      and reading.height * unit <= @deal.true_height(reading.landmark) < (reading.height + 1) * unit
  }

  Sight {
    side,
    spans: @deal.spans,
    half: @half(side),
    placed: @placed_by(side),
    partner_unit_name: @deal.bank(side.other()).unit_name,
    has_partner_placed: @has_placed(side.other()),
    readings: @surveys.map(survey => Reading {
      landmark: survey.landmark,
      round: survey.round,
      height: @deal.reading(side, survey.landmark),
    }),
    own_suggestion: @suggested_by(side),
    partners_suggestion: @suggested_by(side.other()),
  }
}

fn Bridge.half(self, side: Side) -> Half {
  bank = @deal.bank(side)
  Half { unit_name: bank.unit_name, bank: bank.height, rises: @rounds.map(it => it.rise(side)) }
}

pub fn Bridge.reveal(self) -> Reveal? {
  claim (result is not none) == (@rounds.size == @deal.spans)

  // The miss is the distance between the tips of the very halves that are shown.
  claim if result is some(shown) {
    shown.miss == (shown.west.tip() - shown.east.tip()).abs()
      and shown.west == TrueHalf { half: @sight(:west).half, unit: @deal.west.unit }
      and shown.east == TrueHalf { half: @sight(:east).half, unit: @deal.east.unit }
  }

  if not @is_finished() { return none }
  Reveal {
    west: TrueHalf { half: @half(:west), unit: @deal.west.unit },
    east: TrueHalf { half: @half(:east), unit: @deal.east.unit },
    miss: @gap().abs(),
    surveys: @surveys.map(survey => TrueSurvey {
      landmark: survey.landmark,
      measure: @measure(@deal.true_height(survey.landmark)),
    }),
    nearest_meeting: @measure(@nearest_meeting()),
  }
}

fn Bridge.measure(self, pebbles: Int) -> Measure {
  Measure { pebbles, west: pebbles / @deal.west.unit, east: pebbles / @deal.east.unit }
}

fn Bridge.nearest_meeting(self) -> Int {
  both_tips = @tip(:west) * @deal.west.unit + @tip(:east) * @deal.east.unit
  @deal.meetings().min_by(height => (2 * Int(height) - both_tips).abs())
    else panic("every deal has a meeting")
}

// This lists all that a builder is meant to know of an unfinished bridge, for secrecy.stet. It
// leaves out the size of each unit, every true height, and the partner's bank, spans and readings.
// Its body mustn't call `sight`, or a leak there would excuse itself.
pub fn Bridge.differs_only_in_secrets(self, other: Bridge, side: Side) -> Bool {
  claim if result { identical(@sight(side), other.sight(side)) }
  claim if result { @reveal() is none and other.reveal() is none }

  (own, others) = (@deal.bank(side), other.deal.bank(side))
  @rounds.size < @deal.spans
    and @deal.spans == other.deal.spans
    and @deal.west.unit_name == other.deal.west.unit_name
    and @deal.east.unit_name == other.deal.east.unit_name
    and own.height == others.height
    and @rounds.map(it => it.rise(side)) == other.rounds.map(it => it.rise(side))
    and @placed?.side == other.placed?.side
    and (@placed?.side != side or @placed == other.placed)
    and @suggestion == other.suggestion
    and @surveys == other.surveys
    and @surveys.all(it => {
      @deal.true_height(it.landmark) / own.unit == other.deal.true_height(it.landmark) / others.unit
    })
}
