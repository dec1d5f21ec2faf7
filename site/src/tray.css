.tray {
  display: grid;
  grid-template-columns: minmax(0, 1fr);
  border-top: 1px solid var(--border);
  background: var(--paper);
}

.tray > div, .tray > button { z-index: 1; grid-area: 1 / 1; margin: 4px 20px }
.tray > div { place-self: center start; width: 8.2rem; line-height: 1.3 }
.tray > button { place-self: center end }
h3 { font-size: 0.85rem }
small { color: var(--muted-foreground); font-size: 0.75rem }

/* The list fills the tray, under its heading and its button. Over any part that it left out, the
   gap would open in a machine that has scrolled out of sight behind the tray. */
.tray > :global(ul) { grid-area: 1 / 1; max-height: 9rem; margin: -1px 0 0; padding: 8px 20px 8px 10.3rem; overflow-y: auto }
.tray.filled > :global(ul) { padding-right: 9.5rem }

@media (width < 46rem) {
  .tray.filled > div, .tray.filled > button { align-self: start; margin-top: 6px }

  /* Copies would scroll through padding, but not through a border. */
  .tray.filled > :global(ul) { max-height: 4.5rem; padding-inline: 20px; border-top: 3.2rem solid transparent }

  /* Nothing can be dragged during a rehearsal, which needs the room. */
  .tray[inert] { display: none }
}

/* Beside a plan in a short window, the tray is as narrow as on a phone, or more so. */
@media (height < 40rem) and (35rem <= width < 54rem) {
  :global(.has-plan) .tray.filled > div { align-self: start; width: auto; max-width: calc(100% - 9.5rem); margin: 4px 12px }
  :global(.has-plan) .tray.filled > button { align-self: start; margin: 4px 8px }
  :global(.has-plan) .tray.filled > :global(ul) { max-height: 3.5rem; padding-inline: 12px; border-top: 3.2rem solid transparent }
  .tray[inert] { display: none }
}
