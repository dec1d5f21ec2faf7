.stuck { display: grid; grid-template-columns: fit-content(50%) 1fr; align-items: center; gap: 12px }
.refusals { display: grid; grid-template-columns: fit-content(40%) 1fr; gap: 0; max-height: 16rem; margin: 0; overflow-y: auto; font-size: 0.8rem }
.refusals > * { margin: 0; padding: 5px 0; border-bottom: 1px solid var(--border) }
.refusals dt { padding-inline-end: 14px; color: var(--foreground); font-family: var(--names); font-weight: 650 }
.caveat { color: var(--muted-foreground); font-size: 0.78rem }
