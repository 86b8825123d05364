ul { display: grid; grid-template-columns: repeat(4, minmax(0, 1fr)); gap: .625rem; margin: 0; padding: 0 }
@media (max-width: 40rem) { ul { grid-template-columns: repeat(2, minmax(0, 1fr)) } }

li {
  display: flex;
  flex-direction: column;
  align-items: center;
  gap: .375rem;
  margin: 0;
  padding: .75rem .5rem;
  border: 1px solid var(--border);
  border-radius: var(--radius);
  text-align: center;
  overflow-wrap: anywhere;
}
li.marked { border-color: var(--side); background: color-mix(in srgb, var(--side) 7%, transparent) }
li.faded :global(svg) { opacity: .35; filter: grayscale(.7) blur(1px) }
h3 { margin: 0; font-size: 1rem }
b { color: var(--side); font-size: 1.15rem }
small { color: var(--muted-foreground) }
