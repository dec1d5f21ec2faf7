.machine {
  display: flex;
  flex-direction: column;
  gap: 8px;
  min-width: 0;
  padding: 10px 12px 12px;
  border: 1px solid var(--border);
  border-radius: 14px;
  background: var(--paper);
  box-shadow: 0 1px 2px #0000000d;
}

header { display: flex; align-items: center; gap: 8px; min-height: 2rem; color: var(--muted-foreground) }
h3 { flex: 1; color: var(--foreground); font: 650 1rem var(--names); overflow-wrap: anywhere }

.verdict {
  display: flex;
  align-items: center;
  gap: 8px;
  padding: 8px 10px;
  border-radius: 8px;
  background: color-mix(in srgb, var(--tone) 10%, var(--paper));
  color: var(--tone);
  font-size: 0.85rem;
  font-weight: 600;
}

.verdict span { flex: 1; text-align: start }
.verdict:hover { background: color-mix(in srgb, var(--tone) 17%, var(--paper)) }
.verdict[aria-expanded="true"] { background: var(--tone); color: var(--paper) }

.machine.source { border-color: var(--foreground); border-style: dashed }
.machine.target { border-color: var(--foreground) }

/* The other badges are about the real board, and not the moment that's being rehearsed. */
.machine.rehearsing .verdict[aria-expanded="false"] { --tone: var(--muted-foreground) }
