.caption { fill: var(--foreground); opacity: .7; font-size: .9em; font-style: italic; text-anchor: middle }
.miss { stroke: var(--foreground); stroke-width: 2; stroke-dasharray: 3 3 }
.leader { stroke: var(--side); stroke-width: 1 }
.pole { stroke: var(--foreground); stroke-width: 2.5; stroke-linecap: round }
.cloth { fill: #e9b021 }

.close-up { display: block; width: 100%; height: auto; border-radius: var(--radius); background: var(--muted) }
.unit { fill: var(--side); opacity: .18 }
.unit.odd { opacity: .45 }
.deck { stroke: var(--side); stroke-width: 5 }
.pebble { fill: light-dark(#7d7871, #b5b0a8) }
.close-up text { fill: var(--muted-foreground); font-size: 17px; text-anchor: middle }
.close-up .own { fill: var(--side); font-size: 21px; font-weight: 700 }
