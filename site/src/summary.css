.summary { display: flex; flex-wrap: wrap; align-items: center; gap: 10px 18px }
.summary > div { flex: 1 1 22rem; overflow-wrap: anywhere }
h2 { font-size: 1.35rem; letter-spacing: -0.01em }
.summary p { color: var(--muted-foreground); font-size: 0.85rem }
.alert { display: flex; flex-wrap: wrap; align-items: center; justify-content: space-between; gap: 8px 18px }

.notice {
  gap: 4px 12px;
  padding: 6px 20px;
  border-bottom: 1px solid var(--border);
  background: color-mix(in srgb, var(--caution) 12%, var(--paper));
}

.notice p { flex: 1 1 7rem; color: var(--foreground); font-weight: 600; line-height: 1.25 }
.notice button { background: var(--paper) }
