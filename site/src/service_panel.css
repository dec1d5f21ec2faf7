.services:focus { outline: none }
ul { margin: 0; padding: 0; list-style: none }
li { display: flex; align-items: start; gap: 10px; margin: 0; padding: 11px 0; border-top: 1px solid var(--border) }
li::before { content: ""; flex: none; align-self: stretch; width: 4px; border-radius: 2px; background: var(--ink) }
li > div { flex: 1 }
b { margin-inline-end: 10px; font-family: var(--names) }
small { color: var(--muted-foreground); font-size: 0.78rem }
