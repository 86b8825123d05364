h3 { font-size: 1rem }
b { color: var(--side) }
