.tile {
  display: grid;
  flex: 1;
  min-width: 0;
  padding: 5px 8px;
  border-inline-start: 3px solid var(--ink);
  border-radius: 6px;
  background-color: var(--wash);
  line-height: 1.35;
}

b { font: 600 0.78rem/1.4 var(--names); overflow-wrap: anywhere }
small { color: var(--muted-foreground); font-size: 0.7rem }
