.lanes { display: grid; grid-template-columns: fit-content(35%) minmax(0, 1fr); align-items: center; gap: 0.6rem 1.25rem }
.lane-name { margin: 0; display: grid; line-height: 1.25; overflow-wrap: anywhere }
.bar { display: flex; height: 2rem; border-radius: 0.35rem; overflow: hidden }
.stretch { flex-basis: 0; display: flex; align-items: center; justify-content: end; font-size: 0.85rem; font-weight: 600; font-variant-numeric: tabular-nums }
.stretch::after { content: ""; width: 0.4rem }
.out { background: var(--primary); color: var(--primary-foreground) }
.dated { background: var(--tint) }
.held { background: var(--hatching); color: var(--muted-foreground) }
