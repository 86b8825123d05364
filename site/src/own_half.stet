// A builder's picture of their own half. It's drawn from their Sight alone, so not even its scale
// can depend on a secret.
import ../../share/sight { Sight }
import ../../share/terms { Rise, steepest }
import ./geometry
import ./geometry { Arm, Scale }
import ./gorge { Cliff, Figure, Gorge, Levels, Mist, Span, Spans }

// `plan` is the rise that the builder is thinking of, or has placed.
pub view OwnHalf(sight: Sight, plan: Rise? = none) {
  live heights = sight.half.heights()
  live tip = sight.half.tip()
  live built = sight.half.rises.size
  live arm = Arm { side: sight.side, spans: sight.spans, edge: 110.0, middle: 690.0 }

  // There's room for any next span, so that the picture holds still while one is chosen.
  live scale = Scale.around(@heights + [@tip - steepest, @tip + steepest], 12)

  <Gorge label="Your half, in {sight.half.unit_name.many}: {@heights.map(it => "{it}").join(", ")}">
    <Mist side={sight.side}/>
    <Levels scale={@scale} x={geometry.mirrored(sight.side, 772.0)}/>
    <Cliff side={sight.side} edge={@arm.edge} y={@scale.y(sight.half.bank)}/>
    for joint in @built + 1..=sight.spans {
      <line
        class="station"
        class.last={joint == sight.spans}
        x1={@arm.x(joint)}
        x2={@arm.x(joint)}
        y1="34"
        y2="388"
      />
    }
    <text class="middle" x={@arm.x(sight.spans)} y="410">"the middle"</text>
    if plan is some(rise) {
      (from_y, to_y) = (@scale.y(@tip), @scale.y(@tip + rise))
      <Span arm={@arm} span={@built} from_y={from_y} to_y={to_y} is_planned={true}/>
      <Figure x={@arm.x(@built + 1)} y={to_y} text="{@tip + rise}" is_main={true}/>
    }
    <Spans arm={@arm} scale={@scale} heights={@heights}/>
    for joint, level in @heights key joint {
      is_main = joint == @built and plan is none
      <Figure x={@arm.x(joint)} y={@scale.y(level)} text="{level}" is_main={is_main}/>
    }
  </Gorge>
}
