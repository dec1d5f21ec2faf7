@import "stet/look";
@import "./layouts.css";

@palette { color: #3457d5; gray: cool }

:root {
  --radius: 10px;
  --desk: light-dark(#f1f3f8, #0d1017);
  --paper: light-dark(#fff, #171b25);
  --good: light-dark(#11693b, #6edc9f);
  --caution: light-dark(#835000, #f4c264);
  --bad: light-dark(#b3202b, #ff9494);
  --names: ui-monospace, "SF Mono", Menlo, Consolas, monospace;
}

body { background: var(--desk) }
h1, h2, h3, p { margin: 0 }

/* Toasts stay clear of the buttons under a plan. */
.toasts { --toasts-inset: auto 1rem 4.75rem auto }

/* They stay clear of its heading too, so the oldest of a tall pile are cut off. */
.has-plan .toasts {
  display: flex;
  flex-direction: column;
  justify-content: end;
  max-height: max(5.75rem, 48dvh - 11rem) !important;
  overflow: clip;
  overflow-clip-margin: 6px;
}

/* Each service has one color, which its copies and its share of each meter are drawn in. */
[data-color] {
  --ink: light-dark(oklch(62% 0.15 var(--hue)), oklch(72% 0.13 var(--hue)));
  --wash: light-dark(oklch(96% 0.025 var(--hue)), oklch(29% 0.04 var(--hue)));
}

[data-color="0"] { --hue: 260 }
[data-color="1"] { --hue: 65 }
[data-color="2"] { --hue: 180 }
[data-color="3"] { --hue: 305 }
[data-color="4"] { --hue: 5 }
[data-color="5"] { --hue: 125 }
[data-color="6"] { --hue: 220 }
[data-color="7"] { --hue: 38 }
[data-color="8"] { --hue: 335 }
[data-color="9"] { --hue: 95 }

[data-verdict="empty"] { --tone: var(--muted-foreground) }
[data-verdict="only_stops"], [data-verdict="rehoused"] { --tone: var(--good) }
[data-verdict="pauses"] { --tone: var(--caution) }
[data-verdict="stuck"] { --tone: var(--bad) }

/* The panel beside the machines. Only its body scrolls. */
.panel {
  display: flex;
  flex-direction: column;
  min-height: 0;
  border-inline-start: 1px solid var(--border);
  background: var(--paper);
  font-size: 0.85rem;
  overflow-wrap: anywhere;
}

.panel > header { display: flex; align-items: center; justify-content: space-between; gap: 8px; padding: 18px 18px 10px }
.panel h2 { font-size: 1.15rem }
.panel h2:focus { outline: none }
.panel h3 { margin-top: 4px; color: var(--muted-foreground); font-size: 0.8rem }
.panel-body { display: grid; flex: 1; grid-template-columns: minmax(0, 1fr); grid-auto-rows: max-content; align-content: start; gap: 10px; padding: 4px 18px 18px; overflow: auto }

/* A sortable row is only a frame for its tile, which the handle sits on. */
.sortable-row { align-items: stretch; padding: 0; border-width: 0; border-radius: 6px }

/* A lifted row has to stay fixed to the window, or it would stretch the page when it's near an edge. */
.sortable-row:not(.lifted) { position: relative }

.sortable-row .sortable-handle {
  position: absolute;
  z-index: 1;
  inset: 0 0 0 auto;
  box-sizing: border-box;
  width: 24px;
  height: 42px;
  margin: auto 0;
  padding: 12px 3px 12px 9px;
  color: color-mix(in srgb, var(--muted-foreground) 55%, transparent);
}
