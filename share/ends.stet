// Where the two halves might end, as in a notebook's ending, a proposal or a target.
import ./sight { Sight }
import ./terms { Side, UnitCount }

// Each is in its own builder's unit.
pub data Ends { west: UnitCount, east: UnitCount }

pub fn Ends.of(self, side: Side) -> UnitCount {
  claim result == if side is :west { @west } else { @east }

  match side {
    :west => @west
    :east => @east
  }
}

// As in "56 herons and 40 oars". The west end comes first, so that both builders say it alike.
pub fn Ends.text(self, sight: Sight) -> Text {
  "{sight.unit_name(:west).amount(@west)} and {sight.unit_name(:east).amount(@east)}"
}
