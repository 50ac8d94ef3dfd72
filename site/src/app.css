.top-bar {
  display: flex;
  align-items: center;
  gap: 0.75rem;
  min-height: 3.25rem;
  padding-inline: 1rem 0.75rem;
  border-bottom: 1px solid var(--border);
  background: var(--card);
}

h1 {
  display: flex;
  align-items: center;
  gap: 0.4rem;
  color: var(--primary-text);
  font: 700 1.25rem var(--font-serif);
  white-space: nowrap;
}

.top-bar p { color: var(--muted-foreground); line-height: 1.2; }
.actions { position: relative; display: flex; gap: 0.5rem; margin-inline-start: auto; }

@media screen and (width > 56rem) {
  .app { display: grid; grid-template: auto auto minmax(0, 1fr) / minmax(0, 1fr); height: 100dvh; }
}

@media print {
  .top-bar { display: none; }

  /* A dialog only covers the page, and a PDF keeps the text that's covered. */
  .behind-bills { display: none; }
}
