// What a builder is shown while the bridge is being built. Every height here is in their own unit.
import ./terms { Landmark, Rise, Side, Spans, UnitName, steepest, surveys_per_game }

// One builder's half of the bridge, in that builder's unit.
pub data Half { unit_name: UnitName, bank: Int, rises: List<Rise> }

// The height of the bank, and then of the end of each span.
pub fn Half.heights(self) -> List<Int> {
  claim result.size == @rises.size + 1
  claim every built, height in result { height == @bank + @rises[..built].sum(rise => Int(rise)) }

  var heights: List<Int> = [@bank], height = @bank
  for rise in @rises {
    height += rise
    heights.push(height)
  }

  heights
}

pub fn Half.tip(self) -> Int { @bank + @rises.sum(rise => Int(rise)) }

// What a survey told this builder.
pub data Reading { landmark: Landmark, round: Int, height: Int }

pub data Sight {
  side: Side,
  spans: Spans,
  half: Half,
  placed: Rise?,  // This round's span, while it waits for the partner's.
  partner_unit_name: UnitName,
  has_partner_placed: Bool,
  readings: List<Reading>,
  own_suggestion: Landmark?,
  partners_suggestion: Landmark?,
}

// The round that's being played, counted from 1.
pub fn Sight.round(self) -> Int { @half.rises.size + 1 }

pub fn Sight.is_finished(self) -> Bool { @half.rises.size == @spans }

// How many units either builder can still go up or down. A span that's only placed still counts.
pub fn Sight.reach(self) -> Int { steepest * (@spans - @half.rises.size) }

// Whether this builder's half could still end at that height.
pub fn Sight.can_reach(self, end: Int) -> Bool { (end - @half.tip()).abs() <= @reach() }

// The same, once this round's span has been built with that rise.
pub fn Sight.can_reach_after(self, rise: Rise, end: Int) -> Bool {
  (end - @half.tip() - rise).abs() <= @reach() - steepest
}

pub fn Sight.unit_name(self, side: Side) -> UnitName {
  if side == @side { @half.unit_name } else { @partner_unit_name }
}

pub fn Sight.surveys_left(self) -> Int { surveys_per_game - @readings.size }

pub type Prospect = surveyed(height: Int) | none_left | in_mist(until: Int) | next_round | open

// Whether a landmark can be surveyed now. The page and the server both go by this.
pub fn Sight.prospect(self, landmark: Landmark) -> Prospect {
  if @readings.first_where(it => it.landmark == landmark) is some(reading) {
    return :surveyed(reading.height)
  }

  if @surveys_left() <= 0 { return :none_left }
  if @round() < landmark.first_round(@spans) { return :in_mist(landmark.first_round(@spans)) }
  if @readings.all(reading => reading.round != @round()) { return :open }
  if @round() < @spans { :next_round } else { :none_left }
}
