footer { display: grid; grid-auto-columns: 1fr; grid-auto-flow: column; gap: 8px; padding: 13px 18px; border-top: 1px solid var(--border) }
