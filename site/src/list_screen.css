.pasting { max-width: 36rem }
.pasting textarea { min-height: 12rem; max-height: 50vh }
.decision { padding-block-end: 1.5rem }
.marks { --gap: 0.35rem }
