.tile {
  position: relative;
  display: grid;
  flex: 1;
  align-content: center;
  min-width: 0;
  padding: 5px 16px 5px 8px;
  border-inline-start: 3px solid var(--ink);
  border-radius: 6px;
  background-color: var(--wash);
  line-height: 1.35;
}

b { font: 600 0.78rem/1.4 var(--names); overflow-wrap: anywhere }
small { color: var(--muted-foreground); font-size: 0.7rem }

mark {
  position: absolute;
  inset: -8px 5px auto auto;
  padding: 0 5px;
  border-radius: 7px;
  background: var(--edge);
  color: var(--paper);
  font-size: 0.62rem;
  font-weight: 700;
  line-height: 13px;
}

.tile:not([data-role="resting"]) { outline: 1.5px solid var(--edge) }
.tile[data-role="starting"] { --edge: var(--foreground) }
.tile[data-role="leaving"], .tile[data-role="stopping"] { --edge: var(--foreground); outline-style: dashed }
.tile[data-role="pausing"] { --edge: var(--caution); outline-style: dashed }
.tile[data-role="stuck"] { --edge: var(--bad) }
