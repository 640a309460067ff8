.gaps {
  display: grid;
  grid-template-columns: var(--gap-columns);
  align-items: center;
  gap: 0.4rem;
  min-height: 2.5rem;
  outline: none;
}

/* A row of blanks is as tall as one of tuners, so that the tuner after them doesn't move. */
.gaps:has(.blank) { grid-auto-rows: 1fr }

p { grid-column: 1 / -1; margin: 0 }

.gap {
  display: flex;
  align-items: center;
  border: 1px solid var(--border);
  border-radius: var(--radius);
  background: var(--sheet);
}

.gap > span { display: grid; flex: 1; line-height: 1.15; text-align: center }
small { color: var(--muted-foreground); font-size: 0.75rem }

.gap-number {
  display: inline-block;
  padding: 0 0.3rem;
  border-radius: 1rem;
  background: light-dark(#23305c, #93a5e8);
  color: light-dark(white, #14191f);
  font-size: 0.75rem;
  line-height: 1rem;
}
