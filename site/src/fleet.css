main { display: flex; flex-direction: column; min-width: 0 }

.machines {
  position: relative;
  display: grid;
  grid-template-columns: repeat(auto-fill, minmax(min(17rem, 100%), 1fr));
  gap: 14px;
}

.tiles {
  display: grid;
  flex: 1;
  grid-template-columns: repeat(auto-fill, minmax(7.4rem, 1fr));
  align-content: start;
  gap: 6px;
  box-sizing: content-box;
  min-height: 2.7rem;
  list-style: none;
}

/* A drop goes to the nearest list, so a machine's list reaches under the rest of its card. */
.machines .tiles { margin: -7.75rem -12px -3.25rem; padding: 8rem 12px 3.5rem }

.tiles > :global(li) { display: flex; margin: 0 }
.tiles > :global(li:has(.long)) { grid-column: span 2 }

.scroller { display: grid; flex: 1; align-content: start; gap: 14px; padding: 18px 20px; overflow: auto }
