@import "stet/look";

/* The build works out the page's colors from this one. `stet doc PAGE-PARTS.look` has the other settings, and the classes. */
@palette { color: #a83a5f; gray: warm }

:root {
  --radius: 12px;
  --font-size: 15px;
  --font-heading: "Iowan Old Style", "Palatino Linotype", Palatino, Georgia, "Liberation Serif", serif;
  --blush: light-dark(#fcf1f0, #2b1e22);
  --hatching: repeating-linear-gradient(135deg, var(--muted) 0 5px, transparent 5px 10px);
  --leaf: light-dark(#4c7a55, #86b58f);
}

h1 { font-size: 2.1rem; letter-spacing: -0.01em }
h2, h3 { font-family: var(--font-heading) }
h2 { font-size: 1.4rem; letter-spacing: 0 }
.flow section { padding-top: 0.75rem; border-top: 1px solid var(--border) }
.flow section > header { min-height: 2rem }
.columns { --column-width: 19rem }
.alert { max-width: none }
.toast[data-kind=warning] { align-items: start; max-height: 40dvh; overflow-y: auto }
.list small { overflow-wrap: anywhere; white-space: normal }
.brand { font: 600 1.25rem var(--font-heading) }
.account-link { display: flex; text-decoration: none }
.short-form { max-width: 36rem }
.two-lines { display: grid; overflow-wrap: anywhere }
.two-lines small { color: var(--muted-foreground); font-weight: 400 }
.side-panels, .rounds { display: grid; align-content: start; gap: 1.5rem }
.week-header { display: flex; flex-flow: row nowrap; justify-content: space-between }
.week-header > .row { flex: none; width: auto }
.delivery p { margin-block: 0.3rem; overflow-wrap: anywhere; white-space: pre-line }
.sale { align-items: start }
.name { color: inherit; font-weight: 600; text-decoration: none }
.name:hover { text-decoration: underline }
.contact { margin-top: 0.2rem; font-size: 0.9rem }
.round > legend { width: 100%; padding-top: 0.75rem; border-top: 1px solid var(--border); font-weight: 600 }
.fields { display: grid; grid-template-columns: repeat(auto-fit, minmax(9rem, 1fr)); align-items: start; gap: 1rem }

.hero { display: flex; flex-wrap: wrap; align-items: center; gap: 1rem 2.5rem; padding: 1.5rem clamp(1.25rem, 3vw, 2.25rem); border-radius: calc(var(--radius) * 1.75); background: var(--blush) }
.hero > div { flex: 1 1 18rem; min-width: 0 }
.hero h2 { margin: 0; font-size: clamp(1.6rem, 4vw, 2.2rem); line-height: 1.15 }
.eyebrow { margin-bottom: 0.35rem; color: var(--primary-text); font-size: 0.78rem; font-weight: 600; letter-spacing: 0.08em; text-transform: uppercase }
.cutoff { margin-top: 0.4rem; color: var(--muted-foreground) }
.figures { display: flex; flex-wrap: wrap; gap: 0.75rem clamp(1.5rem, 4vw, 2.75rem); margin: 1.25rem 0 0 }
.figures dt { color: var(--muted-foreground); font-size: 0.85rem }
.figures dd { margin: 0; font: 600 1.5rem var(--font-heading) }

@media (max-width: 40rem) {
  .hero { --bouquet-width: 8rem; justify-content: center }
}

@media print {
  .screen-only { display: none !important }
}

.doorstep { display: grid; grid-template-columns: repeat(auto-fit, min(26rem, 100%)); place-content: center; align-items: center; gap: 2rem 5rem; min-height: 100dvh; padding: 1.5rem; background: var(--blush) }
.doorstep > header { --bouquet-width: clamp(7rem, 20vw, 15rem); display: grid; gap: 1rem; font-size: 1.1rem }
.doorstep h1 { font-size: 1.6rem }
.wordmark { font: 600 clamp(2.2rem, 5vw, 3.2rem) / 1.05 var(--font-heading) }
.wordmark em { color: var(--primary-text) }

.sign-in { width: 100% }
.signed-out { visibility: hidden }
.sign-in-again { width: 26rem; border: 0; background: none; box-shadow: none }
.sign-in-again[open] { display: grid; gap: 1rem }
.sign-in-again > .row { order: -1 }
.sign-in-again::backdrop { background: var(--background) }
fieldset[name=code] { display: contents }
