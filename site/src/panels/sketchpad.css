.sketchpad {
  position: relative;
  display: grid;
  grid-auto-columns: minmax(0, 1fr);
  grid-auto-flow: column;
  background: var(--well);
  cursor: crosshair;
  touch-action: pan-y pinch-zoom;
  user-select: none;
}
