.stops > li { flex-wrap: wrap; align-items: center; break-inside: avoid }
.stops > li > div { flex: 1 1 16rem }
.notes { color: var(--primary-text) }
