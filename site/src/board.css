/* The whole board fits the window's height, even while a phone's address bar shows. */
canvas {
  display: block;
  width: 100%;
  max-width: calc((100svh - 2rem) * 900 / 640);
  height: auto;
  margin-inline: auto;
  aspect-ratio: 900 / 640;
  cursor: crosshair;
  touch-action: none;
  border-radius: 12px;
  box-shadow: 0 0 0 3px #4d2e1a, 0 8px 24px rgb(0 0 0 / 0.25);
}

/* A swipe on the board draws, so a phone held sideways needs room beside it to scroll by. */
@media (orientation: landscape) and (width < 56rem) {
  canvas { width: calc(100% - 2 * 56px) }
}

.with-move { cursor: grab }
.with-move:active { cursor: grabbing }
.with-erase { cursor: pointer }
canvas:focus-visible { outline-offset: 4px }
