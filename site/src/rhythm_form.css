.weekdays { display: grid; grid-template-columns: repeat(7, 1fr); gap: 0.35rem; padding: 0; border: 0 }
.weekdays label { display: grid; grid-template-columns: none; justify-items: center; gap: 0.35rem; padding-block: 0.6rem; border: 1px solid var(--border); border-radius: var(--radius); cursor: pointer }
.weekdays label:has(:checked) { border-color: var(--primary); background: color-mix(in oklab, var(--primary) 10%, transparent) }
.pair :global([role=combobox]) { width: 100% }
