.rounds { display: grid; gap: .375rem; font-weight: 600 }
.rounds > * { margin: 0 }
.rounds > div { display: flex; gap: .25rem }
.rounds span { width: 1.5rem; height: .5rem; border-radius: 1rem; background: var(--border) }
.rounds .built { background: var(--side) }
.rounds .current { background: none; box-shadow: inset 0 0 0 2px var(--side) }

hgroup .outcome { color: var(--foreground); font-size: 1.15rem }
