// The pieces that every picture of the gorge is made of.
import ../../share/terms { Side }
import ./geometry
import ./geometry { Arm, Scale }

// The far valley is only scenery. It's the same in every game, and isn't to scale.
pub view Gorge(label: Str, children: view(), ...svg) {
  <svg
    class="gorge"
    viewBox="0 0 {geometry.width} {geometry.height}"
    role="img"
    aria-label={label}
    ...
  >
    <linearGradient id="sky" x2="0" y2="1">
      <stop class="zenith" offset="0"/>
      <stop class="horizon" offset="0.85"/>
    </linearGradient>
    <rect width="800" height="420" fill="url(#sky)"/>
    <circle class="sun" cx="470" cy="300" r="46"/>
    <path
      class="far-hills"
      d="M0 270l70-38 60 26 80-44 90 62 70 22 70 24 70-18 70-52 70 18 80-50 70 34v166H0z"
    />
    <path class="near-hills" d="M0 320q110-30 220 6t190 28q90-4 190-30t200-14v110H0z"/>
    <path
      class="river"
      d="M408 354c-40 12 30 18-20 32s-70 20-90 34h190c-30-14-50-22-38-36s-52-18-30-30z"
    />
    children()
  </svg>
}

// A bank whose edge is `edge` from its side of the picture, and whose top is at `y`.
pub view Cliff(side: Side, edge: F64, y: F64) {
  live direction = if side is :west { 1 } else { -1 }

  <g transform="translate({geometry.mirrored(side, edge)} {y}) scale({@direction} 1)">
    <path class="rock" d="M-200 0H2l3 74-14 26 10 44-12 30 20 58-6 50 26 110H-200z"/>
    <path
      class="rock-face"
      d="M2 0l3 74-14 26 10 44-12 30 20 58-6 50 26 110h-46l-18-130 6-60-16-70 14-52-6-80z"
    />
    <path class="grass" d="M-200-3H0v9l-14 3-12-3-18 5-20-4-22 4-114-3z"/>
    <path
      class="pine"
      d="M-66-3v-7h-11l9-14h-6l10-20 10 20h-6l9 14h-11v7zM-40-3v-5h-8l10-24 10 24h-8v5z"
    />
  </g>
}

// The spans of one half. `heights` begins with the bank's.
pub view Spans(arm: Arm, scale: Scale, heights: [Int]) {
  <g class="half {arm.side.name}">
    for span in 0..heights.size - 1 {
      <Span
        arm={arm}
        span={span}
        from_y={scale.y(heights[span])}
        to_y={scale.y(heights[span + 1])}
      />
    }
    for joint, level in heights key joint {
      <circle class="joint" cx={arm.x(joint)} cy={scale.y(level)} r="4"/>
    }
  </g>
}

pub view Span(arm: Arm, span: Int, from_y: F64, to_y: F64, is_planned: Bool = false) {
  <g class="span" class.planned={is_planned}>
    <path class="truss" d={arm.truss(span, from_y, to_y)}/>
    <line class="deck" x1={arm.x(span)} y1={from_y} x2={arm.x(span + 1)} y2={to_y}/>
  </g>
}

// A line across the picture at each round height, with its number at `x`.
pub view Levels(scale: Scale, x: F64) {
  for level in scale.marks() {
    <line class="level" x1="0" x2="800" y1={scale.y(level)} y2={scale.y(level)}/>
    <text class="level-label" x={x} y={scale.y(level) + 4.0}>"{level}"</text>
  }
}

// A height that's written above the point that it belongs to.
pub view Figure(x: F64, y: F64, text: Str, is_main: Bool = false) {
  <text class="figure" class.main={is_main} x={x} y={y - 13.0}>{text}</text>
}

// Hides the other bank from a builder on `side`.
pub view Mist(side: Side) {
  <g transform={if side is :east { "translate(800 0) scale(-1 1)" }}>
    <linearGradient id="mist">
      <stop class="fog" offset="0" stop-opacity="0"/>
      <stop class="fog" offset="0.55" stop-opacity="0.9"/>
      <stop class="fog" offset="1"/>
    </linearGradient>
    <rect x="540" width="260" height="420" fill="url(#mist)"/>
    <path class="wisp" d="M620 70h150M680 100h120M590 352h120M650 376h150"/>
  </g>
}
