.gaps { display: flex; flex-wrap: wrap; align-items: center; gap: 0.4rem; min-height: 2.5rem; outline: none }
p { margin: 0 }

.gap {
  display: flex;
  align-items: center;
  padding-left: 0.3rem;
  border: 1px solid var(--border);
  border-radius: var(--radius);
  background: var(--sheet);
}

.gap span { display: grid; min-width: 5.25rem; line-height: 1.15; text-align: center }
small { color: var(--muted-foreground); font-size: 0.75rem }

.gap-number {
  padding: 0 0.3rem;
  border-radius: 1rem;
  background: light-dark(#23305c, #93a5e8);
  color: light-dark(white, #14191f);
  font-size: 0.75rem;
  line-height: 1.25rem;
}
