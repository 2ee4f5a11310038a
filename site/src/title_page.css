.title-page { display: grid; justify-items: center; gap: 0.75rem; padding-top: 1.5rem; text-align: center }
.title-page > * { margin: 0 }
h1 { font-size: clamp(2.25rem, 6vw, 3.75rem); line-height: 1.05; letter-spacing: -0.02em; text-wrap: balance; overflow-wrap: anywhere }
.byline { font: italic 1.25rem var(--font-book); color: var(--muted-foreground) }
.blurb { max-width: 40rem; padding-top: 0.5rem; text-wrap: pretty; font: 1.125rem/1.6 var(--font-book); white-space: pre-line }
