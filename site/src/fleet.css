.fleet { display: flex; flex-direction: column; min-width: 0 }

.machines {
  position: relative;
  display: grid;
  grid-template-columns: repeat(auto-fill, minmax(min(17rem, 100%), 1fr));
  gap: 14px;
}

.tiles {
  display: grid;
  flex: 1;
  grid-template-columns: repeat(auto-fill, minmax(7.4rem, 1fr));
  align-content: start;
  gap: 6px;
  box-sizing: content-box;
  min-height: 2.7rem;
  list-style: none;
}

.tiles > :global(li) { display: flex; margin: 0 }
.tiles > :global(li:has(.long)) { grid-column: span 2 }

.scroller { display: grid; flex: 1; align-content: start; gap: 14px; padding: 18px 20px; overflow: auto }

/* A step scrolls to its copy, and to as much of that copy's card as there's room for. */
.scroller.rehearsing { scroll-padding-block: clamp(0.75rem, 100% - 7rem, 8rem) clamp(0.75rem, 100% - 14rem, 3rem) }
