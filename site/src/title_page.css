.title-page { display: grid; justify-items: center; gap: 0.75rem; padding-block: 2rem 1rem; text-align: center }
h1 { font-size: clamp(2.25rem, 6vw, 3.75rem); line-height: 1.05; letter-spacing: -0.02em; text-wrap: balance; overflow-wrap: anywhere }
.byline { font: italic 1.25rem var(--font-book); color: var(--muted-foreground) }
.blurb { max-width: 40rem; margin-top: 0.5rem; font: 1.125rem/1.6 var(--font-book); white-space: pre-line }
