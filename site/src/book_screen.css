.ways-in { justify-content: center }
.book { display: grid; gap: 1.5rem 3rem; align-items: start; width: 100%; max-width: 60rem; margin: 2.5rem auto 0 }
@media (width >= 50rem) {
  .book { grid-template: "contents next" auto "contents tiers" 1fr / minmax(0, 1fr) 20rem }
  #contents { grid-area: contents }
  .next { grid-area: next }
  .tiers { grid-area: tiers }
}

#contents { display: grid; gap: 0.75rem; padding: 0; border: 0 }
ol { margin: 0; padding: 0; list-style: none }
li { margin: 0; border-top: 1px solid var(--border) }
li a { display: flex; align-items: baseline; gap: 1rem; padding: 0.7rem 0.5rem; color: inherit; text-decoration: none }
li a:hover { background: var(--muted) }
.title { flex: 1; font: 1.15rem var(--font-book); overflow-wrap: anywhere }
li small { white-space: nowrap }
.as-reader { margin-inline: auto; width: fit-content; max-width: none }
