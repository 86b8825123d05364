@import "stet/look";

@palette { color: #b8431f; gray: warm }

:root {
  --radius: 10px;
  --font-heading: "Iowan Old Style", "Palatino Linotype", Palatino, Georgia, serif;
  --west: light-dark(#b8431f, #ff9166);
  --east: light-dark(#12667a, #62c9de);
}

/* The east builder's buttons are in their own color. */
main.east { @palette { color: #12667a; gray: warm } }

/* Each bank has a color, which everything inside one of these classes can use as --side. */
.west { --side: var(--west) }
.east { --side: var(--east) }

/* A name can be one very long word. */
main { overflow-wrap: anywhere }

.brand { margin-inline: 0 auto; font-family: var(--font-heading); font-size: 1.1rem; white-space: nowrap }
.brand .mark { width: 2rem; height: auto; flex: none }
.mark path { fill: none; stroke: var(--side); stroke-width: 3; stroke-linecap: round; stroke-linejoin: round }
.account { display: flex; align-items: center; gap: .5rem; color: inherit; text-decoration: none }
.account .wide-only { max-width: 10rem; overflow: hidden; text-overflow: ellipsis; white-space: nowrap }

dialog.rules { width: 42rem }

.card.stack > *, .card form > p { margin-block: 0 }
.card > header { display: flex; align-items: center; justify-content: space-between }

/* A card whose picture goes right up to its edges. */
.card.scene { display: block; padding: 0; overflow: hidden }
.card.scene > * { margin: 0 }

/* A row of buttons, of which one is chosen. */
.choices { display: grid; grid-auto-flow: column; grid-auto-columns: 1fr; gap: .375rem }
.choices > button { min-width: 0; min-height: 2.75rem; padding-inline: 0; font-size: 1.05rem; font-weight: 600 }
.choices > [aria-pressed=true] {
  background: var(--side, var(--foreground));
  border-color: transparent;
  color: var(--background);
}

.sign-in { width: 100%; max-width: 24rem; margin-inline: auto }
.signed-out { visibility: hidden }
.sign-in-again { width: 26rem; border: 0; background: none; box-shadow: none }
.sign-in-again[open] { display: grid; gap: 1rem }
.sign-in-again > .row { order: -1 }
.sign-in-again::backdrop { background: var(--background) }
fieldset[name=code] { display: contents }
