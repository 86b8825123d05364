h3 { font-size: 1rem }
b { color: var(--side) }
.ending { white-space: normal }  /* The look would cut it to one line. */
.ending span { font-weight: 600; white-space: nowrap }
