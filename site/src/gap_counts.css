.counts { font-size: 0.75rem; line-height: 1.25 }

ul {
  display: grid;
  grid-template-columns: var(--gap-columns);
  gap: 0.4rem;
  margin: 0;
  padding: 0;
  list-style: none;
}

li { display: flex; align-items: baseline; gap: 0.35rem; margin: 0 }
p { margin: 0 }
.outdated { display: block; color: light-dark(#8a5a00, #e2a23b); font-size: 0.8rem; font-style: italic }
.counts .outdated { margin-bottom: 0.2rem; border-bottom: 1px dashed }
