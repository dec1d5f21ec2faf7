.top {
  grid-column: 1 / -1;
  display: flex;
  align-items: center;
  gap: 4px;
  min-height: 3.25rem;
  padding: 0 20px;
  border-bottom: 1px solid var(--border);
  background: var(--paper);
}

h1 { flex: 1; margin-inline-start: 6px; font-size: 1rem }

@media (width < 46rem) {
  .top { flex-wrap: wrap; justify-content: space-between; gap: 6px 0; padding: 10px 14px 8px }
  h1 { flex-basis: calc(100% - 40px) }
}

/* Above a plan in a short window, there's height for only one row. */
@media (height < 40rem) and (35rem <= width < 46rem) {
  :global(.has-plan) .top { flex-wrap: nowrap; padding-block: 0 }
  :global(.has-plan) h1 { flex-basis: 0 }
}
