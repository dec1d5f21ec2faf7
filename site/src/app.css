.app {
  display: grid;
  grid-template: auto minmax(0, 1fr) / minmax(0, 1fr) 23rem;
  height: 100dvh;
}

main { display: flex; flex-direction: column; min-width: 0 }
