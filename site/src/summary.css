.summary { display: flex; flex-wrap: wrap; align-items: center; gap: 10px 18px }
.summary > div { flex: 1 1 22rem; overflow-wrap: anywhere }
h2 { font-size: 1.35rem; letter-spacing: -0.01em }
.summary p { color: var(--muted-foreground); font-size: 0.85rem }
