// The only ways to look at a bridge from outside its module.
part of bridge

pub fn Bridge.sight(self, side: Side) -> Sight {
  Sight {
    side,
    spans: @deal.spans,
    half: @half(side),
    placed: @placed_by(side),
    partner_unit_name: @deal.bank(side.other()).unit_name,
    has_partner_placed: @has_placed(side.other()),
  }
}

fn Bridge.half(self, side: Side) -> Half {
  bank = @deal.bank(side)
  Half { unit_name: bank.unit_name, bank: bank.height, rises: @rounds.map(it => it.rise(side)) }
}
