h3 { font-size: 1rem }
b { color: var(--side) }
.ending span { font-weight: 600; white-space: nowrap }
