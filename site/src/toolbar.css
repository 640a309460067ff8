.tools { display: flex; flex-wrap: wrap; align-items: center; gap: 0.5rem }
.edits { display: flex }

/* On the narrowest phones, the tools give up some padding so that all four are on the screen. */
@media (width < 22.5rem) {
  .segmented button { gap: 0.15rem; padding-inline: 0.45rem }
}

.ink {
  display: flex;
  flex: 1 1 14rem;
  align-items: center;
  gap: 0.6rem;
  font-variant-numeric: tabular-nums;
}

.ink span { min-width: 13em; text-align: right; white-space: nowrap }
.well { flex: 1; height: 0.6rem; overflow: hidden; border-radius: 1rem; background: #8883 }
.well div { height: 100%; border-radius: inherit; background: light-dark(#23305c, #93a5e8) }
