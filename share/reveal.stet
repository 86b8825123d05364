// What both builders are shown once the bridge is finished. True heights are in pebbles.
import ./sight { Half }
import ./terms { Landmark, Side }

// `unit` is how many pebbles one of this half's units is.
pub data TrueHalf { half: Half, unit: Int }

pub fn TrueHalf.heights(self) -> List<Int> {
  // The picture is drawn from these, and the miss from the tip.
  claim result.first() == @half.bank * @unit and result.last() == @tip()
  claim result.size == @half.rises.size + 1
  claim every span, rise in @half.rises { result[span + 1] - result[span] == rise * @unit }

  @half.heights().map(height => height * @unit)
}

pub fn TrueHalf.tip(self) -> Int { @half.tip() * @unit }

// One true height, and what it comes to in each builder's unit.
pub data Measure { pebbles: Int, west: Int, east: Int }

pub data TrueSurvey { landmark: Landmark, measure: Measure }

pub data Reveal {
  west: TrueHalf,
  east: TrueHalf,
  miss: Int,
  surveys: List<TrueSurvey>,
  nearest_meeting: Measure,  // Of those that were within reach, the nearest to the two tips.
}

pub fn Reveal.of(self, side: Side) -> TrueHalf {
  match side {
    :west => @west
    :east => @east
  }
}
