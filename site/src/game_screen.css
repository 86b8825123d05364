.panels { display: grid; gap: 1rem; grid-template-columns: minmax(0, 1fr) }
@media (min-width: 60rem) { .panels { grid-template-columns: minmax(0, 1fr) 22rem } }

footer { text-align: center }
