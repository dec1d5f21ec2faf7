.notice {
  display: flex;
  flex-wrap: wrap;
  align-items: center;
  gap: 4px 12px;
  padding: 6px 20px;
  border-bottom: 1px solid var(--border);
  background: color-mix(in srgb, var(--caution) 12%, var(--paper));
}

.notice p { flex: 1 1 7rem; color: var(--foreground); font-size: 0.85rem; font-weight: 600; line-height: 1.25 }
.notice button { background: var(--paper) }
