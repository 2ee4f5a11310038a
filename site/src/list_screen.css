.pasting { max-width: 36rem }
.pasting textarea { min-height: 12rem; max-height: 50vh }
.marks { --gap: 0.35rem }
