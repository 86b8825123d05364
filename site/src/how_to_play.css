.steps { display: grid; grid-template-columns: repeat(auto-fit, minmax(16rem, 1fr)); gap: 1.25rem 1.75rem; margin: 0; padding: 0; list-style: none }
li { display: grid; align-content: start; gap: .375rem; margin: 0 }
li > * { margin: 0 }
li :global(svg) { width: 1.75rem; height: 1.75rem; color: var(--west) }
li:nth-child(even) :global(svg) { color: var(--east) }
li p { color: var(--muted-foreground) }
.example { max-width: none; margin: 1.25rem 0 0; padding: .75rem 1rem; border-radius: var(--radius); background: var(--muted) }
