.reading { display: grid; grid-template-columns: minmax(0, 1fr); gap: 2rem; width: 100%; max-width: 38rem; margin-inline: auto; padding-bottom: 3rem }
.top { display: flex; align-items: center }
.back { display: flex; align-items: center; gap: 0.4rem; margin-inline-end: auto; color: var(--muted-foreground); text-decoration: none }
.back:hover { color: var(--foreground) }
hgroup { display: grid; gap: 0.5rem; text-align: center }
h1 { font-size: clamp(1.9rem, 5vw, 2.6rem); line-height: 1.15; text-wrap: balance; overflow-wrap: anywhere }
.shut { padding-block: 2rem; text-align: center }
.shut > :global(svg) { margin-inline: auto; width: 1.75rem; height: 1.75rem; color: var(--muted-foreground) }
