.games { display: grid; grid-template-columns: repeat(auto-fill, minmax(16rem, 1fr)); gap: 1rem; padding: 0; list-style: none }
.games li { margin: 0 }
.games a { display: grid; grid-template-columns: minmax(0, 1fr) auto; align-items: center; gap: .5rem; color: inherit; text-decoration: none }
.games a:hover { border-color: var(--primary) }
.games a > * { margin: 0 }
.games h3 { overflow: hidden; text-overflow: ellipsis; white-space: nowrap }
.games p { grid-column: 1 / -1; color: var(--muted-foreground) }
.games progress { grid-column: 1 / -1; width: 100% }
