ol { display: grid; gap: 8px; margin: 0; padding: 0; list-style: none }
li { margin: 0 }

.upgrade { --ink: var(--foreground); --wash: var(--paper) }

.step {
  position: relative;
  display: grid;
  gap: 1px;
  justify-content: stretch;
  width: 100%;
  padding: 9px 10px 9px 42px;
  border: 1px solid var(--border);
  border-radius: 10px;
  text-align: start;
}

.step::before {
  content: counter(list-item);
  position: absolute;
  inset: 8px auto auto 10px;
  min-width: 22px;
  border: 1.5px solid var(--ink);
  border-radius: 11px;
  background: var(--wash);
  font-size: 0.72rem;
  font-weight: 700;
  line-height: 19px;
  text-align: center;
}

b { font: 650 0.85rem/1.5 var(--names) }
small { color: var(--muted-foreground); font-size: 0.76rem }
small.warning { display: flex; align-items: center; gap: 5px; color: var(--caution); font-size: inherit; font-weight: 650 }

.move:hover, .move[aria-pressed="true"] { background: var(--wash) }
.move[aria-pressed="true"] { border-color: var(--ink) }
