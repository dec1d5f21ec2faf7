/* The board keeps its height during a drag. So if the browser scrolled to make up for a card's lost
   row, it would move the tray. */
.carrying { overflow-anchor: none }

/* A machine's list reaches under the rest of its card, by the lengths that machine_card.css gives.
   Its padding puts the copies back where they'd be, with a little room above and below. */
main :global(.machine > ul) {
  margin: calc(-1 * var(--above-copies)) calc(-1 * var(--beside-copies)) calc(-1 * var(--below-copies));
  padding: calc(var(--above-copies) + 0.25rem) var(--beside-copies) calc(var(--below-copies) + 0.25rem);
}

/* The gap opens in the first list that has the pointer in it, or else in the nearest. So during a
   drag a list reaches a little past its card's sides and bottom, and upward further than any name
   could need. The cards above it come first, so they keep their own parts of that. */
.carrying :global(.machine > ul) {
  margin: -1000rem calc(-1 * var(--beside-copies) - 2px) calc(-1 * var(--below-copies) - 0.75rem);
  padding: calc(1000rem + 0.25rem) calc(var(--beside-copies) + 2px) calc(var(--below-copies) + 0.75rem + 0.25rem);
  pointer-events: none;
}

/* A gap that isn't where the copy would land is left out, so that it can't push a card or the tray
   under the pointer. */
.astray :global(.sortable-gap) { display: none }

.berth { flex: none }
.pinned { height: var(--height) }

/* A pinned tray grows upward to take the gap. */
.pinned :global(.tray) {
  position: fixed;
  z-index: 2;
  top: calc(var(--top) + var(--height));
  width: var(--width);
  min-height: var(--height);
  translate: 0 -100%;
}

/* This has a box to cut off only where layouts.css puts it below the tray. */
.below-tray { display: contents; grid-template: minmax(max-content, 1fr) / minmax(0, 1fr) }
.cut-off { max-height: calc(100dvh - var(--top)); overflow: clip }
