.station { stroke: var(--foreground); stroke-dasharray: 2 6; opacity: .22 }
.station.last { stroke-dasharray: 8 6; opacity: .45 }
.middle { fill: var(--foreground); opacity: .7; font-size: .9em; font-style: italic; text-anchor: middle }

.target { fill: var(--target); --target: light-dark(#1d6b3a, #86e0a4) }
.target line { stroke: var(--target); stroke-width: 1.5; stroke-dasharray: 7 5 }
.target circle { fill: none; stroke: var(--target); stroke-width: 3 }
.target text { font-size: 1.1em; font-weight: 700; text-anchor: middle; stroke: var(--card); stroke-width: 4; stroke-linejoin: round; paint-order: stroke }
