.chat { display: flex; flex-direction: column; gap: .625rem; min-height: 0 }
.chat > * { margin: 0 }

/* With no basis, the log takes whatever height the card has, and never stretches the page. */
.log { display: flex; flex: 1 1 0; flex-direction: column; gap: .3rem; min-height: 13rem; overflow-y: auto; position: relative }
.log > * { margin: 0 }
.log .hint { margin: auto 1rem; color: var(--muted-foreground); text-align: center }
h3 { padding-block: .375rem .125rem; color: var(--muted-foreground); font-size: .75rem; font-weight: 500; text-align: center }

.message {
  align-self: start;
  max-width: 88%;
  padding: .4rem .7rem;
  border-radius: 1rem 1rem 1rem .25rem;
  background: color-mix(in srgb, var(--side) 15%, var(--card));
  overflow-wrap: anywhere;
}
.message.own { align-self: end; border-radius: 1rem 1rem .25rem 1rem }

.phrases { display: flex; flex-wrap: wrap; gap: .375rem }
form { display: flex; flex-flow: row wrap; align-items: start; gap: .5rem }
form > div { flex: 1 1 0; min-width: 0 }
form > button { margin: 0 }
input { width: 100% }
