/* The window's layouts, and all of the page's media queries. A later one adds to an earlier one.

   Layout      Width, in rem  Height    What it's like
   Wide        46 or more     any       The panel is beside the machines.
   Narrow      under 46       any       The services follow the machines, or a plan is below them.
   Short       35 or more     under 40  A plan is beside the machines, even if the window is narrow.
   Cramped     35 to 54       under 40  The same, with little width left for the machines.

   Short and Cramped apply only while a plan is open. Under heights of 32, 30 and 25, a plan's steps
   are also drawn tighter, so that a whole one still fits.

   Each rule for a part begins with .app, .has-plan or .panel, so as to outrank that part's own sheet. */

/* Wide */
.app {
  --panel-width: clamp(19rem, 29vw, 23rem);
  display: grid;
  grid-template: auto minmax(0, 1fr) / minmax(0, 1fr) var(--panel-width);
  height: 100dvh;
}

/* Narrow */
@media (width < 46rem) {
  .app { grid-template: auto auto 1fr / minmax(0, 1fr); height: auto; min-height: 100dvh }
  .app.has-plan { grid-template-rows: auto minmax(10rem, 1fr) 48dvh; height: 100dvh }

  .app > .top { flex-wrap: wrap; justify-content: space-between; gap: 6px 0; padding: 10px 14px 8px }
  .app > .top h1 { flex-basis: calc(100% - 40px) }

  .app .berth { position: sticky; bottom: 0; z-index: 2 }
  .app .below-tray { display: grid }

  .app .tray {
    --heading-margin: 6px 20px auto;
    --button-margin: 6px 20px auto;
    --copies-top: 3.2rem;
    --copies-sides: 20px;
    --copies-height: 4.5rem;
  }

  .app .panel { border-inline-start: 0; border-top: 1px solid var(--border) }
  .app .panel > header { padding-top: 10px }
}

/* Short. In the shortest windows, the page scrolls by as much as the toolbar takes up, so that the
   panel can have all of the height. */
@media (height < 40rem) and (width >= 35rem) {
  .app.has-plan { grid-template: auto minmax(min(20rem, 100dvh), 1fr) / minmax(0, 1fr) var(--panel-width) }

  .has-plan > .top { flex-wrap: nowrap; padding-block: 0 }
  .has-plan > .top h1 { flex: 1 }

  .has-plan .panel { border-inline-start: 1px solid var(--border); border-top: 0 }
  .has-plan .panel > header { padding: 6px 6px 4px 18px }
  .has-plan .panel h2 { font-size: 0.95rem; line-height: 1.2 }
  .has-plan .panel > footer { padding-block: 3px }
}

/* Cramped */
@media (height < 40rem) and (35rem <= width < 54rem) {
  /* A list of copies may have only one column. */
  .has-plan .tiles > li:has(.long) { grid-column: 1 / -1 }

  .has-plan .tray {
    --heading-margin: 4px 12px auto;
    --button-margin: 4px 8px auto;
    --copies-top: 3.2rem;
    --copies-sides: 12px;
    --copies-height: 3.5rem;
  }

  .has-plan .filled > .tray-heading { width: auto; max-width: calc(100% - 9.5rem) }
}

/* Narrow or Cramped. Nothing can be dragged during a rehearsal, which needs the tray's room. */
@media (width < 46rem), (height < 40rem) and (width < 54rem) {
  .app .tray[inert] { display: none }
}

/* The panel takes its full width, which makes each step shorter. */
@media (height < 32rem) {
  .app.has-plan { --panel-width: min(23rem, 61vw) }
}

/* Long names no longer get lines of their own. */
@media (height < 30rem) {
  .panel .word { display: inline }
}

/* A step's lines close up. */
@media (height < 25rem) {
  .panel .step { padding-block: 6px; line-height: 1.3 }
  .panel .step::before { top: 4px }
  .panel .step b { line-height: inherit }
}
