@import "stet/look";

/* The build works out the page's colors from this one. `stet doc PAGE-PARTS.look` has the other settings, and the classes. */
@palette { color: #a83a5f; gray: warm }

:root {
  --radius: 12px;
  --font-size: 15px;
  --font-heading: "Iowan Old Style", "Palatino Linotype", Palatino, Georgia, "Liberation Serif", serif;
  --blush: light-dark(#fcf1f0, #2b1e22);
  --leaf: light-dark(#4c7a55, #86b58f);
}

h1 { font-size: 2.1rem; letter-spacing: -0.01em }
h2 { font-size: 1.4rem; letter-spacing: 0 }
.brand { font: 600 1.25rem var(--font-heading) }
.account-link { display: flex; text-decoration: none }
.short-form { max-width: 36rem }
.fields { display: grid; grid-template-columns: repeat(auto-fit, minmax(9rem, 1fr)); align-items: start; gap: 1rem }

.doorstep { display: grid; grid-template-columns: repeat(auto-fit, min(26rem, 100%)); place-content: center; align-items: center; gap: 2rem 5rem; min-height: 100dvh; padding: 1.5rem; background: var(--blush) }
.doorstep > header { display: grid; gap: 1rem; font-size: 1.1rem }
.doorstep h1 { font-size: 1.6rem }
.wordmark { font: 600 clamp(2.2rem, 5vw, 3.2rem) / 1.05 var(--font-heading) }
.wordmark em { color: var(--primary-text) }

.sign-in { width: 100% }
.signed-out { visibility: hidden }
.sign-in-again { width: 26rem; border: 0; background: none; box-shadow: none }
.sign-in-again[open] { display: grid; gap: 1rem }
.sign-in-again > .row { order: -1 }
.sign-in-again::backdrop { background: var(--background) }
fieldset[name=code] { display: contents }
