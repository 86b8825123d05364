.gorge { display: block; width: 100%; height: auto; font-size: 15px; user-select: none }

.zenith { stop-color: light-dark(#bcdbe4, #131c30) }
.horizon { stop-color: light-dark(#fcebd0, #45384f) }
.sun { fill: light-dark(#fff8e4, #76627055) }
.far-hills { fill: light-dark(#cfd3c6, #30304a) }
.near-hills { fill: light-dark(#b0c0a6, #232a3c) }
.river { fill: light-dark(#d9eef0, #46587c) }
.rock { fill: light-dark(#9a826c, #453b3c) }
.rock-face { fill: light-dark(#846d5a, #372f31) }
.grass { fill: light-dark(#68884a, #41603f) }
.pine { fill: light-dark(#3f6644, #35543e) }
.fog { stop-color: light-dark(#f8f6f1, #3b3f52) }
.wisp { stroke: light-dark(#fff, #565b73); stroke-width: 14; stroke-linecap: round; opacity: .55 }

.span { fill: none; stroke: var(--side); stroke-linecap: round; stroke-linejoin: round }
.truss { stroke-width: 2 }
.deck { stroke-width: 6 }
.planned .truss { opacity: .3 }
.planned .deck { stroke-width: 4; stroke-dasharray: 2 9 }
.joint { fill: var(--card); stroke: var(--side); stroke-width: 2.5 }

.level { stroke: var(--foreground); opacity: .09 }
text {
  fill: var(--foreground);
  stroke: light-dark(#f4f1e8, #1d2236);
  stroke-width: 4;
  stroke-linejoin: round;
  paint-order: stroke;
  text-anchor: middle;
  font-variant-numeric: tabular-nums;
}
.level-label { fill: var(--muted-foreground); font-size: .85em }
.figure { font-weight: 600 }
.figure.main { fill: var(--side); font-size: 1.35em; font-weight: 700 }

/* The picture shrinks on a phone, so its text has to grow to stay readable. */
@media (max-width: 40rem) { .gorge { font-size: 25px } }

@media (prefers-reduced-motion: no-preference) {
  .span:not(.planned) { animation: appear .7s ease-out }
  .wisp { animation: drift 9s ease-in-out infinite alternate }
}
@keyframes appear { from { opacity: 0 } }
@keyframes drift { to { translate: 22px 0 } }
