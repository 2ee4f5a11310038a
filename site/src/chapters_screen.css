.chapter { flex: 1; display: grid; min-width: 0 }
.chapter a { justify-self: start; font: 1.1rem var(--font-book); color: inherit; text-decoration: none; overflow-wrap: anywhere }
.chapter a:hover { text-decoration: underline }
.dated { flex: 1; display: flex; flex-wrap: wrap; align-items: center; column-gap: 1rem; min-width: 0; margin-inline-end: 0.5rem }
.dated .chapter { flex-basis: 12rem }
.first-day { white-space: nowrap; font-size: 0.9rem }
#queue { flex: 3 1 24rem }
#drafts { flex: 2 1 16rem }
.chapter-number { margin-inline-end: 0.75rem }
.chapters-out { display: grid; grid-template-columns: repeat(auto-fill, minmax(17rem, 1fr)); gap: 1rem 2rem; padding: 0; list-style: none }
.chapters-out li { display: flex; align-items: baseline; margin: 0 }
