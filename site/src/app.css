.app {
  --panel-width: clamp(19rem, 29vw, 23rem);
  display: grid;
  grid-template: auto minmax(0, 1fr) / minmax(0, 1fr) var(--panel-width);
  height: 100dvh;
}

/* On a narrow screen the services follow the machines, but a plan shares the screen with them. */
@media (width < 46rem) {
  .app { grid-template: auto auto 1fr / minmax(0, 1fr); height: auto; min-height: 100dvh }
  .app.has-plan { grid-template-rows: auto minmax(10rem, 1fr) 48dvh; height: 100dvh }
}

/* A short window has no height to share, so a plan goes beside the machines. In the shortest, the
   page scrolls by as much as the toolbar takes up, so that the panel can have all of it. */
@media (height < 40rem) and (width >= 35rem) {
  .app.has-plan { grid-template: auto minmax(min(20rem, 100dvh), 1fr) / minmax(0, 1fr) var(--panel-width) }
}

/* With less height still, the panel takes its full width, which makes each step shorter. */
@media (height < 32rem) {
  .app.has-plan { --panel-width: min(23rem, 61vw) }
}
