.choice { display: flex; align-items: center; gap: 0.75rem; padding: 0.7rem 0.9rem; border: 1px solid var(--border); border-radius: var(--radius); cursor: pointer }
.choice:has(:checked) { border-color: var(--primary); background: color-mix(in oklab, var(--primary) 7%, transparent) }
.choice > span { display: grid }
.effect { color: var(--muted-foreground) }
