.controls { display: grid; grid-template-columns: minmax(0, 1fr); gap: .75rem; padding: 1rem 1.25rem 1.25rem }
header { display: flex; flex-wrap: wrap; align-items: baseline; justify-content: space-between; gap: .25rem 1rem }
.status { white-space: normal }
h2 b { color: var(--side) }

form, .placed { display: flex; flex-flow: row wrap; align-items: center; gap: .75rem; min-height: 3.75rem }
.choices { flex: 4 1 19rem }
.choices > button { flex-direction: column; gap: 0; height: 3.75rem }
.choices svg { width: 1.6rem; height: auto; stroke: currentColor; stroke-width: 2.5; stroke-linecap: round }
form > .primary { flex: 1 1 9rem; align-self: stretch; min-height: 2.75rem; margin: 0 }
.placed p, .nudge p { flex: 1 1 12rem; margin: 0 }
.alert { max-width: none; margin: 0 }
.nudge { display: flex; align-items: center; gap: .75rem; padding: .5rem .75rem; border-radius: var(--radius); background: color-mix(in srgb, var(--side) 10%, transparent) }

/* The east half is built from right to left, so its slopes are mirrored. */
:global(.east) .choices svg { scale: -1 1 }
