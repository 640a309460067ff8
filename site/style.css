@import "stet/look";

@palette { color: #c2415d; gray: warm }

:root {
  --font-heading: Georgia, "Liberation Serif", serif;
  --radius: 10px;
  --sheet: light-dark(#fffcf5, #1e252d);
}

/* Counts can make the page long enough for a scroll bar, which mustn't push the board aside. */
html { scrollbar-gutter: stable }
html, body { background: light-dark(#f6efe3, #14191f) }

h1 { margin: 0; font-size: 1.5rem }
h2 { margin: 0; font-size: 1.3rem; outline: none }

/* The board is as large as the window's height allows, with its tuners and counts below it. */
.game {
  display: grid;
  grid-template-columns: minmax(0, 1fr);
  align-content: start;
  gap: 0.75rem;
  max-width: max(64rem, (100dvh - 16rem) * 900 / 640 + 25rem);
  min-height: calc(100dvh + var(--scrolled));
  margin: 0 auto;
  padding: 0.75rem 1.25rem;
}

.game > header { display: flex; flex-wrap: wrap; align-items: center; gap: 0.25rem }

.level {
  display: grid;
  grid-template: "desk brief" auto "desk side" 1fr / minmax(0, 1fr) 21rem;
  gap: 0.75rem 1.5rem;
}

.brief { grid-area: brief }
.brief p { margin: 0.25rem 0 0 }
.desk { grid-area: desk }
aside { grid-area: side }

/* A gap's tuner and its counts are in the same column. */
.desk { --gap-columns: repeat(auto-fill, minmax(clamp(9.25rem, 45%, 11rem), 1fr)) }

.desk, aside, .sheet {
  display: grid;
  grid-template-columns: minmax(0, 1fr);
  align-content: start;
  gap: 0.75rem;
}

.sheet {
  padding: 0.9rem;
  border: 1px solid var(--border);
  border-radius: 12px;
  background: var(--sheet);
}

.play { display: flex; gap: 0.5rem }
.play button { min-height: 2.9rem; font-size: 1.1rem }
.shake { flex: 1 }

@media (width < 56rem) {
  h1 { font-size: 1.15rem }
  .game { padding: 0.5rem }

  /* The counts come after the Shake button, so that it stays under the finger. */
  .level { display: flex; flex-direction: column }
  .desk, aside { display: contents }
  .desk > .counts, aside > :not(.play) { order: 1 }
}
