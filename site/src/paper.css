.masthead { text-align: center; }

h2 {
  font: 700 1.25rem / 1.25 var(--font-serif);
  letter-spacing: 0;
  overflow-wrap: anywhere;
  text-wrap: wrap;
}

.muted { font-size: 0.8125rem; }

.kind {
  margin-top: 0.6rem;
  padding-block: 0.3rem;
  border-top: 3px double var(--foreground);
  border-bottom: 1px solid var(--foreground);
  font-size: 0.8125rem;
  font-weight: 600;
  letter-spacing: 0.04em;
}

.total { padding-top: 0.5rem; border-top: 1px solid var(--foreground); break-inside: avoid; }
.figures { display: flex; align-items: baseline; justify-content: space-between; font-weight: 600; }
.figures strong { font-size: 1.375rem; font-variant-numeric: tabular-nums; }
.in-words { font: italic 0.9375rem / 1.35 var(--font-serif); text-align: end; }
