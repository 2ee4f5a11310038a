.waiting { display: grid; gap: 0.3rem }
.waiting > p { max-width: none; margin: 0 }
.when { font: 1.4rem/1.25 var(--font-book) }
.waiting > .renewal { margin-top: 0.6rem; padding: 0.6rem 0.8rem; border-radius: var(--radius); background: var(--muted) }
.support { padding-top: 0.9rem; border-top: 1px solid var(--border) }
.break { display: flex; gap: 0.6rem; padding-top: 0.9rem; border-top: 1px solid var(--border) }
.break > :global(svg) { flex: none; margin-top: 0.15rem }
.break > span { display: grid; overflow-wrap: anywhere }
.pay { justify-self: start; align-self: start; white-space: nowrap }
