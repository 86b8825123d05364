// A builder's picture of their own half. It's drawn from their Sight and their target alone, so not
// even its scale can depend on a secret.
import ../../share/sight { Sight }
import ../../share/terms { Rise, UnitCount, steepest }
import ./geometry
import ./geometry { Arm, Scale }
import ./gorge { Cliff, Figure, Gorge, Levels, Mist, Span, Spans }

// `next_rise` is the span that the builder has chosen or placed, and `target` is their end of the
// target.
pub view OwnHalf(sight: Sight, next_rise: Rise? = none, target: UnitCount? = none) {
  live heights = sight.half.heights()
  live tip = sight.half.tip()
  live built = sight.half.rises.size
  live arm = Arm { side: sight.side, spans: sight.spans, edge: 110.0, middle: 690.0 }

  // A target that was never in reach isn't given room, since it could flatten the whole half.
  live in_view = match target {
    some(end) if (end - sight.half.bank).abs() <= steepest * sight.spans => Int(end)
    else => @tip
  }

  // There's room for any next span, so that the picture holds still while one is chosen.
  live scale = Scale.around(@heights + [@tip - steepest, @tip + steepest, @in_view], 12)
  live about_target = target.map(end => ". Target {end}: {way_to(sight, end)}") else ""

  <Gorge label="Your half, in {sight.half.unit_name.many}: {@heights.map(it => "{it}").join(", ")}{@about_target}">
    <Mist side={sight.side}/>
    <Levels scale={@scale} x={geometry.mirrored(sight.side, 772.0)}/>
    <Cliff side={sight.side} edge={@arm.edge} y={@scale.y(sight.half.bank)}/>
    for joint in @built + 1..=sight.spans {
      <line
        class="station"
        class.last={joint == sight.spans}
        x1={@arm.x(joint)}
        x2={@arm.x(joint)}
        y1="34"
        y2="388"
      />
    }
    <text class="middle" x={@arm.x(sight.spans)} y="410">"the middle"</text>
    if target is some(end) {
      <TargetMark sight={sight} arm={@arm} scale={@scale} end={end}/>
    }
    if next_rise is some(rise) {
      (from_y, to_y) = (@scale.y(@tip), @scale.y(@tip + rise))
      <Span arm={@arm} span={@built} from_y={from_y} to_y={to_y} is_planned={true}/>
      <Figure x={@arm.x(@built + 1)} y={to_y} text="{@tip + rise}" is_main={true}/>
    }
    <Spans arm={@arm} scale={@scale} heights={@heights}/>
    for joint, level in @heights key joint {
      is_main = joint == @built and next_rise is none
      <Figure x={@arm.x(joint)} y={@scale.y(level)} text="{level}" is_main={is_main}/>
    }
  </Gorge>
}

// An end that's off the scale gets an arrow at the picture's edge, in place of a ring and a line.
view TargetMark(sight: Sight, arm: Arm, scale: Scale, end: UnitCount) {
  live x = arm.x(sight.spans)
  live y = if end > scale.high { 22.0 } else if end < scale.low { 366.0 } else { scale.y(end) }

  <g class="target">
    if scale.low <= end <= scale.high {
      <line x1={arm.x(0)} x2={@x} y1={@y} y2={@y}/>
      <circle cx={@x} cy={@y} r="10"/>
    } else if end > scale.high {
      <path class="above" d="M{@x} {@y - 10.0}l11 20h-22z"/>
    } else {
      <path class="below" d="M{@x} {@y + 10.0}l11-20h-22z"/>
    }
    label_x = geometry.mirrored(sight.side, if end < 1_000 { 730.0 } else { 745.0 })
    <text x={label_x} y={@y} dy=".35em">{end.with_commas()}</text>
    <text x={geometry.mirrored(sight.side, 380.0)} y="410">{way_to(sight, end)}</text>
  </g>
}

fn way_to(sight: Sight, end: Int) -> Text {
  way = end - sight.half.tip()
  if way == 0 { return "You're level with the target" }
  "{sight.half.unit_name.amount(way.abs())} to go {if way > 0 { "up" } else { "down" }}"
}
