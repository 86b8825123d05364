.plan, .lines { display: grid; grid-template-columns: minmax(0, 1fr); gap: .75rem }
.plan { padding: 1rem 1.25rem 1.25rem; border-top: 1px solid var(--border) }
p { max-width: none; margin: 0 }

.line { display: flex; flex-wrap: wrap; align-items: center; gap: .5rem .75rem }
.line p { flex: 1 1 12rem }
.agreed b { color: var(--side) }
.proposal { padding: .5rem .75rem; border-radius: var(--radius); background: color-mix(in srgb, var(--side) 10%, transparent) }

form { display: flex; flex-flow: row wrap; align-items: end; gap: .75rem }
form > div { flex: 2 1 8rem; min-width: 0 }
form > button { flex: 1 1 6rem; align-self: end; margin: 0 }
input { width: 100% }
