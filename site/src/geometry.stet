// Where things go in a picture of the gorge. Its y grows downward, as in any SVG.
import ../../share/terms { Side }

pub const width = 800.0
pub const height = 420.0

// Heights are drawn between these, which leaves room for labels above and a truss below.
const top = 50.0
const bottom = 330.0

// The range of heights that a picture shows, in whatever measure they're in.
pub data Scale { low: Int, high: Int }

// Centers these heights, in a range of at least `least`.
pub fn Scale.around(heights: [Int], least: Int) -> Scale {
  (low, high) = (heights.min() else 0, heights.max() else 0)
  padding = max(1, (least - (high - low)).ceil_div(2))
  Scale { low: low - padding, high: high + padding }
}

pub fn Scale.y(self, level: Int) -> F64 {
  bottom - (bottom - top) * F64(level - @low) / F64(@high - @low)
}

// The round numbers in the range, of which there are few enough to label.
pub fn Scale.marks(self) -> List<Int> {
  step = [2, 5, 10, 20, 50].first_where(it => (@high - @low) / it <= 7) else 100
  var marks = List<Int>()
  for multiple in @low.ceil_div(step)..=@high.floor_div(step) { marks.push(multiple * step) }
  marks
}

// Where one half goes. `edge` and `middle` are distances from its own side of the picture.
pub data Arm { side: Side, spans: Int, edge: F64, middle: F64 }

pub fn mirrored(side: Side, distance: F64) -> F64 {
  match side {
    :west => distance
    :east => width - distance
  }
}

// Joint 0 is on the bank, and the last is in the middle of the gorge.
pub fn Arm.x(self, joint: Int) -> F64 { @x_at(F64(joint)) }

fn Arm.x_at(self, along: F64) -> F64 {
  mirrored(@side, @edge + (@middle - @edge) * along / F64(@spans))
}

// The truss thins toward the middle, so two halves that meet make an arch.
fn Arm.depth_at(self, along: F64) -> F64 {
  left = 1.0 - along / F64(@spans)
  12.0 + 52.0 * left * left
}

// The path of the steelwork under one span, whose deck goes from `from_y` to `to_y`.
pub fn Arm.truss(self, span: Int, from_y: F64, to_y: F64) -> Text {
  panels = ((@middle - @edge) / F64(@spans) / 32.0).round().to_int_clamped(1, 8)
  var path = ""
  for panel in 0..panels {
    (near_top, near_foot) = @post(span, F64(panel) / F64(panels), from_y, to_y)
    (far_top, far_foot) = @post(span, F64(panel + 1) / F64(panels), from_y, to_y)
    path.add("M{near_top}L{far_foot}L{far_top}M{near_foot}L{far_foot}")
  }

  path
}

// The top and the foot of an upright that's this share of the way along a span.
fn Arm.post(self, span: Int, share: F64, from_y: F64, to_y: F64) -> (Text, Text) {
  along = F64(span) + share
  (x, y) = (@x_at(along), from_y + (to_y - from_y) * share)
  (point(x, y), point(x, y + @depth_at(along)))
}

fn point(x: F64, y: F64) -> Text { "{x.to_fixed(1)} {y.to_fixed(1)}" }

expect Scale.around([20, 23, 18], 12) == Scale { low: 14, high: 27 }
expect Scale.around([10, 50], 12) == Scale { low: 9, high: 51 }
expect Scale { low: 9, high: 41 }.marks() == [10, 15, 20, 25, 30, 35, 40]
expect Scale { low: 10, high: 20 }.y(15) == 190.0
expect Arm { side: :east, spans: 4, edge: 100.0, middle: 400.0 }.x(1) == 625.0
