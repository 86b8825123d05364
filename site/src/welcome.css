h1 { font-size: clamp(2rem, 6vw, 3.25rem) }
hgroup p { font-size: 1.15rem }

.front { display: grid; gap: 1rem; grid-template-columns: minmax(0, 1fr); align-items: start }
@media (min-width: 60rem) { .front { grid-template-columns: minmax(0, 1fr) 22rem } }
