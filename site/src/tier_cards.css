.tier-cards { display: grid; grid-template-columns: repeat(auto-fill, minmax(18rem, 1fr)); gap: 1rem; margin-block: 1.5rem; padding: 0; list-style: none }
.tier-cards > li { margin: 0 }
.card { display: flex; align-items: start; gap: 0.1rem }
.card > hgroup { flex: 1; min-width: 0; overflow-wrap: anywhere }
h3 { font-size: 1.18rem }
.add-tier { width: 100%; height: 100%; min-height: 3.5rem; border: 1px dashed var(--input); border-radius: calc(var(--radius) * 1.5); background: none; box-shadow: none }
