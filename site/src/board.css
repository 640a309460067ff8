canvas {
  display: block;
  width: 100%;
  height: auto;
  aspect-ratio: 900 / 640;
  cursor: crosshair;
  touch-action: none;
  border-radius: 12px;
  box-shadow: 0 0 0 3px #4d2e1a, 0 8px 24px rgb(0 0 0 / 0.25);
}

.with-move { cursor: grab }
.with-move:active { cursor: grabbing }
.with-erase { cursor: pointer }
canvas:focus-visible { outline-offset: 4px }
