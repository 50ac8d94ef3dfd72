header { display: flex; align-items: center; justify-content: space-between; }
h2 { font-family: var(--font-serif); }
h3 { margin-top: 1.25rem; }
ul { margin-block: 0.5rem; padding: 0; list-style: none; }

li {
  margin-top: 0.3rem;
  padding: 0.3rem 0.6rem;
  border-inline-start: 3px solid var(--lamp);
  background: color-mix(in srgb, var(--lamp) 9%, transparent);
}

p, small { color: var(--muted-foreground); }
small { display: block; }
