.flags {
  padding: 0.65rem 0.85rem;
  border: 1px solid color-mix(in srgb, var(--ink-mistake) 35%, transparent);
  border-radius: 0.4rem;
  background: color-mix(in srgb, var(--ink-mistake) 6%, transparent);
}

h3 { color: var(--ink-mistake); font-size: 0.875rem; }
ul { margin: 0; padding: 0; list-style: none; }
li { display: grid; grid-template-columns: minmax(0, 1fr) auto; column-gap: 1rem; margin-top: 0.4rem; }
button { justify-self: start; font-weight: 600; text-align: start; white-space: normal; overflow-wrap: anywhere; }
p { grid-column: 1 / -1; font-size: 0.8125rem; }
