.app {
  display: grid;
  grid-template: auto minmax(0, 1fr) / minmax(0, 1fr) clamp(19rem, 29vw, 23rem);
  height: 100dvh;
}

/* On a narrow screen the services follow the machines, but a plan shares the screen with them. */
@media (width < 46rem) {
  .app { grid-template: auto auto 1fr / minmax(0, 1fr); height: auto; min-height: 100dvh }
  .app.has-plan { grid-template-rows: auto minmax(0, 1fr) 48dvh; height: 100dvh }
}
