/* The lengths say how far the card reaches around its list of copies, with a name of one line.
   dragging.css goes by them, and a test fails if they no longer fit the card. */
.machine {
  --above-copies: 7.75rem;
  --beside-copies: 12px;
  --below-copies: 3.25rem;
  position: relative;
  display: flex;
  flex-direction: column;
  gap: 8px;
  min-width: 0;
  padding: 10px var(--beside-copies) 12px;
  border: 1px solid var(--border);
  border-radius: 14px;
  background: var(--paper);
  box-shadow: 0 1px 2px #0000000d;
}

.machine > :global(:not(ul)) { z-index: 1 }
header { display: flex; align-items: center; gap: 8px; min-height: 2rem; color: var(--muted-foreground) }
.title { display: flex; flex: 1; flex-wrap: wrap; align-items: center; gap: 2px 8px }
h3 { flex: auto; color: var(--foreground); font: 650 1rem var(--names); overflow-wrap: anywhere }

.verdict {
  display: flex;
  align-items: center;
  gap: 8px;
  padding: 8px 10px;
  border-radius: 8px;
  background: color-mix(in srgb, var(--tone) 10%, var(--paper));
  color: var(--tone);
  font-size: 0.85rem;
  font-weight: 600;
}

.verdict span { flex: 1; text-align: start }
.verdict:hover { background: color-mix(in srgb, var(--tone) 17%, var(--paper)) }
.verdict[aria-expanded="true"] { background: var(--tone); color: var(--paper) }

.machine.source { border-color: var(--foreground); border-style: dashed }
.machine.target { border-color: var(--foreground) }

/* The other badges are about the real board, and not the moment that's being rehearsed. */
.machine.rehearsing .verdict[aria-expanded="false"] { --tone: var(--muted-foreground) }

/* This covers the badge, so that the cards keep their size while a copy is dragged over them. */
.welcome {
  position: absolute;
  inset: auto var(--beside-copies) 12px;
  display: grid;
  place-content: center;
  min-height: 2.3rem;
  padding: 2px 8px;
  border: 1.5px dashed;
  border-radius: 8px;
  background: var(--paper);
  color: var(--good);
  font-size: 0.76rem;
  font-weight: 600;
  line-height: 1.2;
  text-align: center;
}

.welcome.refused { color: var(--bad) }

.machine.closed { background: repeating-linear-gradient(-45deg, var(--paper) 0 9px, var(--desk) 9px 12px) }
