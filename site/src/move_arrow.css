.arrow {
  position: absolute;
  z-index: 2;
  inset: 0;
  width: 100%;
  height: 100%;
  overflow: visible;
  fill: var(--foreground);
  pointer-events: none;
}

path { fill: none; stroke-linecap: round }
.halo { stroke: var(--paper); stroke-width: 7; opacity: 0.85 }
.line { stroke: var(--foreground); stroke-width: 2; stroke-dasharray: 6 6 }
