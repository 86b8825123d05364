// The only ways to look at a bridge from outside its module.
part of bridge

pub fn Bridge.sight(self, side: Side) -> Sight {
  // Each survey gives this builder a reading of its landmark in their own unit, rounded down.
  spec unit = @deal.bank(side).unit
  claim result.readings.size == @surveys.size
  claim every i, reading in result.readings {
    reading.landmark == @surveys[i].landmark
      and reading.height * unit <= @deal.true_height(reading.landmark) < (reading.height + 1) * unit
  }

  Sight {
    side,
    spans: @deal.spans,
    half: @half(side),
    placed: @placed_by(side),
    partner_unit_name: @deal.bank(side.other()).unit_name,
    has_partner_placed: @has_placed(side.other()),
    readings: @surveys.map(survey => Reading {
      landmark: survey.landmark,
      round: survey.round,
      height: @deal.reading(side, survey.landmark),
    }),
    own_suggestion: @suggested_by(side),
    partners_suggestion: @suggested_by(side.other()),
  }
}

fn Bridge.half(self, side: Side) -> Half {
  bank = @deal.bank(side)
  Half { unit_name: bank.unit_name, bank: bank.height, rises: @rounds.map(it => it.rise(side)) }
}
