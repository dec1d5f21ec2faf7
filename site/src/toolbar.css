.top {
  grid-column: 1 / -1;
  display: flex;
  align-items: center;
  gap: 4px;
  min-height: 3.25rem;
  padding: 0 20px;
  border-bottom: 1px solid var(--border);
  background: var(--paper);
}

h1 { flex: 1; margin-inline-start: 6px; font-size: 1rem }
