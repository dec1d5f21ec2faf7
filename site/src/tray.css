.tray {
  display: flex;
  align-items: center;
  gap: 14px;
  padding: 4px 20px;
  border-top: 1px solid var(--border);
  background: var(--paper);
}

.tray > div { z-index: 1; flex: none; width: 8.2rem; line-height: 1.3 }
h3 { font-size: 0.85rem }
small { color: var(--muted-foreground); font-size: 0.75rem }

/* The list reaches under the heading, so that a drop there counts too. */
.tray > :global(ul) { max-height: 9rem; margin: -4px 0 -4px -10.3rem; padding: 8px 0 8px 10.3rem; overflow-y: auto }

@media (width < 46rem) {
  .tray { position: sticky; bottom: 0; z-index: 2; flex-wrap: wrap; justify-content: space-between; row-gap: 0 }
  .tray.filled > :global(ul) { order: 1; flex-basis: 100%; max-height: 4.5rem; margin: 0; padding-inline: 0 }
  :global(.has-plan) .tray { display: none }
}
