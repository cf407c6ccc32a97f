.year { display: grid; grid-template-columns: repeat(auto-fill, minmax(18rem, 1fr)); gap: 1.25rem 1.75rem }
.month { display: grid; grid-template-columns: repeat(5, 1fr); gap: 0.35rem }
.month:has(.range) { grid-template-columns: repeat(auto-fill, minmax(4.25rem, 1fr)) }
.month h3 { grid-column: 1 / -1; margin: 0; font-size: 1.05rem }
.week { display: grid; justify-content: stretch; gap: 0; height: auto; padding: 0.45rem 0; border: 1px solid var(--border); border-radius: 10px; background: var(--card); text-align: center }
.range { display: grid; font-size: 0.8rem; line-height: 1.25; white-space: normal }
.week:hover { border-color: var(--primary) }
.week small { color: var(--muted-foreground); font-size: 0.75rem }
.week.partly { border-color: var(--primary); background: linear-gradient(135deg, var(--card) 50%, color-mix(in srgb, var(--primary) 25%, var(--card)) 50%) }
.week.closed { border-color: var(--primary); background: var(--primary); color: var(--primary-foreground) }
.week.closed small { color: inherit }
