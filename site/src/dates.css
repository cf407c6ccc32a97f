.slots { display: grid; grid-template-columns: repeat(auto-fill, minmax(9.5rem, 1fr)); gap: 0.75rem; margin-bottom: 0; padding: 0; list-style: none }
.slot { position: relative; display: flex; flex-direction: column; align-items: start; min-height: 7rem; padding: 0.75rem 0.9rem; border: 1px solid var(--border); border-radius: var(--radius); background: var(--card) }
.slot > :global(svg) { position: absolute; top: 0.95rem; inset-inline-end: 0.9rem; color: var(--tone, var(--muted-foreground)) }
.slot h3 { margin: 0; font-size: 1.25rem }
.slot p { margin-bottom: auto; color: var(--muted-foreground); font-size: 0.85rem }
.changed { color: var(--primary-text); font-size: 0.85rem; font-weight: 600 }
.slot footer { display: flex; flex-wrap: wrap; align-items: center; gap: 0.35rem; width: 100%; margin-top: 0.5rem }
.slot small { display: flex; align-items: center; gap: 0.3rem; color: var(--muted-foreground) }
.is-scheduled { --tone: var(--primary-text); border-color: color-mix(in srgb, var(--primary) 35%, var(--border)) }
.is-delivered { --tone: var(--leaf); border-color: transparent; background: color-mix(in srgb, var(--leaf) 12%, var(--card)) }
.is-paused, .is-closed, .is-missed { border-style: dashed; border-color: var(--input); background: none }
.is-closed { background: var(--hatching) }
:is(.is-paused, .is-closed, .is-missed) h3 { color: var(--muted-foreground); text-decoration: line-through 1px }

/* With several rounds, a tile has two buttons, which fit side by side on all but a phone. */
@media (min-width: 40rem) {
  .roomy { grid-template-columns: repeat(auto-fill, minmax(12.75rem, 1fr)) }
}
