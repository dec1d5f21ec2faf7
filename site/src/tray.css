.tray {
  display: grid;
  grid-template-columns: minmax(0, 1fr);
  border-top: 1px solid var(--border);
  background: var(--paper);
}

.tray-heading, .tray > button { z-index: 1; grid-area: 1 / 1; margin: 4px 20px }
.tray-heading { place-self: center start; width: 8.2rem; line-height: 1.3 }
.tray > button { place-self: center end }
h3 { font-size: 0.85rem }
small { color: var(--muted-foreground); font-size: 0.75rem }

/* The list fills the tray, under its heading and its button. Over any part that it left out, the
   gap would open in a machine that has scrolled out of sight behind the tray. */
.tray > :global(ul) { grid-area: 1 / 1; max-height: 9rem; margin: -1px 0 0; padding: 8px 20px 8px 10.3rem; overflow-y: auto }

/* A filled tray has its copies between its heading and its button. Where there's no width for that,
   layouts.css gives these lengths, and the copies go below. They would scroll through padding, but
   not through a border. */
.filled > .tray-heading { margin: var(--heading-margin, 4px 20px) }
.filled > button { margin: var(--button-margin, 4px 20px) }

.tray.filled > :global(ul) {
  max-height: var(--copies-height, 9rem);
  padding-inline: var(--copies-sides, 10.3rem 9.5rem);
  border-top: var(--copies-top, 0) solid transparent;
}
