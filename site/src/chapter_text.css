.prose { font: var(--reading-size, 1.2rem)/1.7 var(--font-book); overflow-wrap: break-word }
.prose p { max-width: none; margin: 0 }
.prose p + p { text-indent: 1.5em }
.prose > p:first-child::first-letter { initial-letter: 2; margin-inline-end: 0.15em; color: var(--primary-text) }
.prose hr { height: auto; margin-block: 1.25em; border: 0; background: none; text-align: center; overflow: visible }
.prose hr::after { content: "* * *"; letter-spacing: 0.4em; color: var(--muted-foreground) }

.authors-note { display: grid; gap: 0.4rem; padding: 1rem 1.25rem; border-radius: var(--radius); background: var(--muted); white-space: pre-line; overflow-wrap: anywhere }
.authors-note > p { margin: 0 }
