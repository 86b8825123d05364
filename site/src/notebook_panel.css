.notebook { --gap: .625rem; align-content: start }
.answer { padding: .5rem .75rem; border-radius: var(--radius); background: var(--muted) }
.answer b { color: var(--side) }
