.chapter { display: flex; align-items: baseline; gap: 0.75rem; font: 1.05rem var(--font-book) }
.is-out { display: inline-flex; align-items: center; gap: 0.3rem; color: var(--primary-text) }
