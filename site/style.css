@import "stet/look";

/* Oxblood ink on warm paper. The build works out the page's other colors from this one. */
@palette { color: #8f2d3c; gray: warm }

:root {
  --font-book: "Iowan Old Style", Charter, "Palatino Linotype", Georgia, "Liberation Serif", serif;
  --font-heading: var(--font-book);
  --background: light-dark(#fcfaf5, #181513);
  --font-size: 0.9375rem;
  --radius: 0.5rem;
  --tint: light-dark(#e5c6c3, #5c2d32);
  --hatching: repeating-linear-gradient(135deg, var(--border) 0 2px, transparent 2px 6px);
}

h1 { font-size: 2rem }
h2 { font-size: 1.35rem }
h2, h3 { font-family: var(--font-heading) }
.brand { font-family: var(--font-book); font-size: 1.15rem }
.account-link { display: flex; align-items: center; gap: 0.5rem; color: inherit; text-decoration: none }
.eyebrow { max-width: none; font-size: 0.75rem; font-weight: 600; letter-spacing: 0.12em; text-transform: uppercase; color: var(--primary-text) }
p.empty { max-width: none; border: 1px dashed var(--border); border-radius: var(--radius) }
.pair { display: grid; grid-template-columns: repeat(auto-fit, minmax(9rem, 1fr)); gap: 1rem }
.chapter-number { flex: none; min-width: 2ch; text-align: end; font: 1.1rem var(--font-book); font-variant-numeric: lining-nums tabular-nums; color: var(--muted-foreground) }
.legend { display: flex; flex-wrap: wrap; gap: 0.25rem 1.25rem; padding: 0; list-style: none; font-size: 0.85rem; color: var(--muted-foreground) }
.legend li { display: flex; align-items: center; gap: 0.4rem; margin: 0 }
.swatch { width: 0.9rem; height: 0.9rem; border-radius: 0.2rem }

/* Accounts */
main > form.card { max-width: 28rem }
.sign-in { width: 100%; max-width: 24rem; margin-inline: auto }
.signed-out { visibility: hidden }
.sign-in-again { width: 26rem; border: 0; background: none; box-shadow: none }
.sign-in-again[open] { display: grid; gap: 1rem }
.sign-in-again > .row { order: -1 }
.sign-in-again::backdrop { background: var(--background) }
fieldset[name=code] { display: contents }
