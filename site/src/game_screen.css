.panels { display: grid; gap: 1rem; grid-template-columns: minmax(0, 1fr) }
@media (min-width: 60rem) { .panels { grid-template-columns: minmax(0, 1fr) 22rem } }

/* In one column, the close-up belongs right under the picture. */
@media (width < 60rem) { .panels > :global(.chat:has(+ .findings)) { order: 1 } }

footer { grid-column: 1 / -1; text-align: center }
