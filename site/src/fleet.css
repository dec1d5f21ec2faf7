.summary { display: flex; flex-wrap: wrap; align-items: center; gap: 10px 18px }
.summary > div { flex: 1 1 22rem }
.summary h2 { font-size: 1.35rem; letter-spacing: -0.01em }
.summary p { font-size: 0.85rem }

.machines {
  display: grid;
  grid-template-columns: repeat(auto-fill, minmax(min(17rem, 100%), 1fr));
  gap: 14px;
}

.tiles {
  display: grid;
  flex: 1;
  grid-template-columns: repeat(auto-fill, minmax(7.4rem, 1fr));
  align-content: start;
  gap: 6px;
  min-height: 2.7rem;
  margin: 4px 0;
  padding: 0;
  list-style: none;
}

.tiles > :global(li) { display: flex; margin: 0 }
