.months { display: grid; grid-template-columns: repeat(auto-fill, minmax(17rem, 1fr)); gap: 1.5rem 2.5rem; align-items: start }
.month { display: grid; grid-template-columns: repeat(7, 1fr); gap: 3px; text-align: center }
h3 { grid-column: 1 / -1; margin-bottom: 0.3rem; font-size: 1rem; text-align: start }
time { padding-block: 0.35rem; border-radius: 0.35rem; font-variant-numeric: tabular-nums }
time[aria-current] { outline: 2px solid var(--foreground); outline-offset: -2px; font-weight: 700 }
.past { color: var(--muted-foreground) }
.mark-release { background: var(--tint); font-weight: 600 }
.mark-release.past { background: var(--primary); color: var(--primary-foreground) }
.mark-pause { background: var(--hatching) }
.mark-dry { background: #f2b233; color: #2b1c00; font-weight: 700 }
.extra { box-shadow: inset 0 0 0 2px var(--primary-text); position: relative }
.extra::after { content: "+" / ", extra day"; position: absolute; inset-block-start: 0.15rem; inset-inline-end: 0.2rem; font-size: 0.75rem; font-weight: 700; line-height: 1 }
.swatch.extra::after { content: "+" / ""; inset: 0; display: grid; place-content: center }
