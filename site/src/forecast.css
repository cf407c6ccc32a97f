.forecast { display: flex; flex: 2 1 36rem; gap: 0.3rem; min-width: 0; margin: 0; padding: 3px; overflow-x: auto; list-style: none }
li { flex: 1 0 2.75rem; margin: 0 }
a { display: flex; flex-direction: column; justify-content: end; gap: 0.25rem; height: 100%; min-height: 9.5rem; color: inherit; text-align: center; text-decoration: none }
small { color: var(--muted-foreground); font-size: 0.75rem; white-space: nowrap }
.amount { font-weight: 600 }
.bar { border-radius: 8px 8px 2px 2px; background: color-mix(in srgb, var(--primary) 30%, transparent) }
.closed { display: grid; place-items: center; width: 100%; height: 102px; border: 1px dashed var(--input); border-radius: 8px 8px 2px 2px; color: var(--muted-foreground); font-size: 0.8rem; font-weight: 400; writing-mode: vertical-rl }
a:hover .bar, a[aria-current] .bar { background: var(--primary) }
a[aria-current] small { color: var(--foreground); font-weight: 600 }
