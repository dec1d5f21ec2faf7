.meter { display: grid; grid-template-columns: 1fr auto; gap: 2px; font-size: 0.78rem }
.reading { color: var(--muted-foreground); font-variant-numeric: tabular-nums }
.reading b { color: var(--foreground); font-weight: 600 }

.track {
  grid-column: 1 / -1;
  display: flex;
  height: 10px;
  overflow: hidden;
  border-radius: 4px;
  background: color-mix(in srgb, var(--foreground) 8%, transparent);
}

.track span { flex: none; background-color: var(--ink) }
.track .divided:not(:last-child) { box-shadow: inset -1px 0 var(--paper) }

/* A moving copy is striped on both of the machines that it occupies. */
.track .moving { background-image: repeating-linear-gradient(-45deg, #fff9 0 3px, transparent 3px 6px) }
