.name { flex-wrap: nowrap; --gap: 0.6rem }
.last-day { display: inline-grid; line-height: 1.25 }
