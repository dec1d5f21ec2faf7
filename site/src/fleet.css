.machines {
  display: grid;
  grid-template-columns: repeat(auto-fill, minmax(min(17rem, 100%), 1fr));
  gap: 14px;
}

.tiles {
  display: grid;
  flex: 1;
  grid-template-columns: repeat(auto-fill, minmax(7.4rem, 1fr));
  align-content: start;
  gap: 6px;
  min-height: 2.7rem;
  margin: 4px 0;
  padding: 0;
  list-style: none;
}

.tiles > :global(li) { display: flex; margin: 0 }
