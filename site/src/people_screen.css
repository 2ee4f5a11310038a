.name { flex-wrap: nowrap; --gap: 0.6rem }
