.notebook { --gap: .625rem; align-content: start }
/* A partner's name can be long. */
.fill-in { height: auto; white-space: normal }
.answer { padding: .5rem .75rem; border-radius: var(--radius); background: var(--muted) }
.answer b { color: var(--side) }
/* The converter is a search field, but shouldn't look like one. */
input[type="search"] { padding-inline-start: .625rem; background-image: none }
