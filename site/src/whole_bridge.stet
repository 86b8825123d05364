// The pictures of a finished bridge, in which both halves share one scale of pebbles.
import ../../share/reveal { Reveal, TrueHalf }
import ../../share/terms { Side }
import ./geometry
import ./geometry { Arm, Scale }
import ./gorge { Cliff, Figure, Gorge, Levels, Spans }
import ./verdict { pebbles }

pub view WholeBridge(shown: Reveal) {
  live scale = Scale.around(shown.west.heights() + shown.east.heights(), 140)

  <Gorge label="Both halves at true scale. West ends at {pebbles(shown.west.tip())}, and east at {shown.east.tip()}.">
    for side in Side.all {
      <Cliff side={side} edge={112.0} y={@scale.y(shown.of(side).heights()[0])}/>
    }
    <Levels scale={@scale} x={22.0}/>
    <text class="caption" x="400" y="410">"True heights, in pebbles above the river"</text>
    for side in Side.all {
      arm = Arm { side, spans: shown.west.half.rises.size, edge: 112.0, middle: 400.0 }
      heights = shown.of(side).heights()
      <Spans arm={arm} scale={@scale} heights={heights}/>
      <Figure x={arm.x(0)} y={@scale.y(heights[0])} text="{heights[0]}"/>
    }
    (west_y, east_y) = (@scale.y(shown.west.tip()), @scale.y(shown.east.tip()))
    if shown.miss == 0 {
      <g class="flag" transform="translate(400 {west_y})">
        <path class="pole" d="M0-4v-42"/>
        <path class="cloth" d="M1-46l30 9-30 9z"/>
      </g>
    } else {
      <line class="miss" x1="400" x2="400" y1={west_y} y2={east_y}/>
    }

    // Each tip is labeled above its last span, clear of any flag, and the miss below them both.
    for side in Side.all {
      built = shown.of(side)
      x = geometry.mirrored(side, if shown.miss == 0 { 338.0 } else { 362.0 })
      y = @scale.y(max(built.tip(), built.heights()[built.half.rises.size - 1]))
      <g class="tip {side.name}">
        <path class="leader" d="M{(x + 400.0) / 2.0} {y - 12.0}L400 {@scale.y(built.tip()) - 4.0}"/>
        <Figure x={x} y={y} text="{built.tip()}" is_main={true}/>
      </g>
    }
    <g class="miss-label">
      <Figure x={400.0} y={max(west_y, east_y) + 68.0} text="Miss: {shown.miss}"/>
    </g>
  </Gorge>
}

// The two tips from close by, each beside a staff that's marked in its own unit.
pub view CloseUp(shown: Reveal) {
  live tips = [shown.west.tip(), shown.east.tip()]
  live scale = Scale.around(@tips, max(20, shown.miss * 3 / 2))
  live low_tip = min(shown.west.tip(), shown.east.tip())

  <svg
    class="close-up"
    viewBox="0 50 400 280"
    role="img"
    aria-label="The tips, {pebbles(shown.miss)} apart"
  >
    for side in Side.all {
      <Tip side={side} built={shown.of(side)} scale={@scale}/>
    }
    radius = (@scale.y(0) - @scale.y(1)) / 2.0
    for level in @low_tip..@low_tip + shown.miss {
      <ellipse class="pebble" cx="200" cy={@scale.y(level) - radius} rx="10" ry={radius}/>
    }
  </svg>
}

view Tip(side: Side, built: TrueHalf, scale: Scale) {
  live is_west = side is :west
  live y = scale.y(built.tip())

  <g class={side.name}>
    for count in scale.low / built.unit..=scale.high / built.unit {
      (foot, top) = (scale.y(count * built.unit), scale.y((count + 1) * built.unit))
      <rect
        class="unit"
        class.odd={count % 2 == 1}
        x={if @is_west { 160 } else { 214 }}
        y={top}
        width="26"
        height={foot - top}
      />
    }
    <line class="deck" x1={if @is_west { 0 } else { 400 }} x2="200" y1={@y} y2={@y}/>
    x = if @is_west { 78 } else { 322 }
    <text class="own" x={x} y={@y - 12.0}>{built.half.unit_name.amount(built.half.tip())}</text>
    <text x={x} y={@y + 26.0}>{pebbles(built.tip())}</text>
  </g>
}
