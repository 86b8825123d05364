.start { display: grid; gap: 1rem; grid-template-columns: minmax(0, 1fr) }
.host { display: grid; grid-template-columns: repeat(auto-fit, minmax(17rem, 1fr)); gap: 1.25rem; align-items: center }
.host > * { margin: 0 }
.picture { overflow: hidden; border-radius: var(--radius) }
@media (min-width: 60rem) { .start { grid-template-columns: minmax(0, 1fr) 18rem } }
