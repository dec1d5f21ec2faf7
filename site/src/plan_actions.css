footer { display: grid; grid-template-columns: 1fr 1fr; gap: 8px; padding: 13px 18px; border-top: 1px solid var(--border) }
