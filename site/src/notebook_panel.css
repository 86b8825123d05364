.notebook { --gap: .625rem; align-content: start }
header { display: flex; align-items: center; justify-content: space-between }

.line { display: grid; grid-template-columns: minmax(0, 1fr) 5.5rem; align-items: center; gap: .5rem; overflow-wrap: anywhere }
.answer { padding: .5rem .75rem; border-radius: var(--radius); background: var(--muted) }
.answer b { color: var(--side) }
