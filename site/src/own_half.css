.station { stroke: var(--foreground); stroke-dasharray: 2 6; opacity: .22 }
.station.last { stroke-dasharray: 8 6; opacity: .45 }
.middle { fill: var(--foreground); opacity: .7; font-size: .9em; font-style: italic; text-anchor: middle }
