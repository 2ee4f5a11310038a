.chapter { flex: 1; display: grid; min-width: 0 }
.chapter a { justify-self: start; font: 1.1rem var(--font-book); color: inherit; text-decoration: none; overflow-wrap: anywhere }
.chapter a:hover { text-decoration: underline }
.first-day { white-space: nowrap }
