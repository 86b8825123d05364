// What a builder is shown while the bridge is being built. Every height here is in their own unit.
import ./terms { Rise, Side, Spans, UnitName }

// One builder's half of the bridge, in that builder's unit.
pub data Half { unit_name: UnitName, bank: Int, rises: List<Rise> }

// The height of the bank, and then of the end of each span.
pub fn Half.heights(self) -> List<Int> {
  var heights: List<Int> = [@bank], height = @bank
  for rise in @rises {
    height += rise
    heights.push(height)
  }

  heights
}

pub fn Half.tip(self) -> Int { @bank + @rises.sum(rise => Int(rise)) }

pub data Sight {
  side: Side,
  spans: Spans,
  half: Half,
  placed: Rise?,  // This round's span, while it waits for the partner's.
  partner_unit_name: UnitName,
  has_partner_placed: Bool,
}

// The round that's being played, counted from 1.
pub fn Sight.round(self) -> Int { @half.rises.size + 1 }

pub fn Sight.is_finished(self) -> Bool { @half.rises.size == @spans }
