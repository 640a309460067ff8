.coins { --row-background: transparent; border: 0; background: none }
.coins :global(:is(th, td)) { height: auto; padding: 0.15rem 0.2rem; background: none; white-space: nowrap }
.coins :global(th) { font-size: 0.75rem }

.kind {
  display: grid;
  grid-template-columns: 22px auto;
  align-items: center;
  gap: 0.35rem;
  padding: 0.15rem 0.3rem 0.15rem 0.1rem;
  border-radius: 6px;
  cursor: pointer;
}

.kind:hover, .kind[aria-pressed=true] { background: #8883 }
.swatch { justify-self: center; aspect-ratio: 1; border-radius: 50% }
small { color: var(--muted-foreground) }
