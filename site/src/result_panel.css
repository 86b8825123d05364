/* Below the picture, the buttons can't cover the bridge at any width or zoom. */
.scene :global(.zoomable-buttons) { position: static; width: fit-content; margin: .5rem auto 0 }

.legend { display: flex; justify-content: space-between; gap: 1rem; padding: .875rem 1.25rem }
.legend p { display: grid; margin: 0; overflow-wrap: anywhere }
.legend .east { text-align: end }
.legend b { color: var(--side); font-size: 1.1rem }

.findings { display: grid; grid-template-columns: repeat(auto-fit, minmax(15rem, 1fr)); gap: 1.5rem; align-items: start }
dl { display: block; margin: 0 }
dt { color: var(--muted-foreground); font-size: .875rem }
dd { margin: 0 0 .875rem; font-weight: 600 }
dd:has(+ dd) { margin: 0 }
