@import "stet/look";

@palette { color: #3d3f8f; gray: warm }

:root {
  --font-serif: "Iowan Old Style", "Palatino Linotype", Georgia, "Liberation Serif", serif;
  --desk-top: light-dark(#ebe6dc, #121116);

  /* The light in the windows of the flats that pay, which also marks their rule. */
  --lamp: #ffbe3d;

  /* The parts of a sentence. */
  --ink-amount: light-dark(#0b7043, #6fdba5);
  --ink-method: light-dark(#4547c4, #aeb0ff);
  --ink-payers: light-dark(#975400, #ffc861);
  --ink-mistake: light-dark(#c0222c, #ff8f8f);
}

h1, h2, h3, p { margin: 0; }

.toolbar {
  display: flex;
  flex: none;
  align-items: center;
  justify-content: space-between;
  gap: 0.5rem;
  padding-inline: 1rem 0.5rem;
  border-bottom: 1px solid var(--border);
  background: var(--card);
}

.toolbar [role=tablist] { flex: none; border: 0; box-shadow: none; }

.paper {
  display: grid;
  grid-template-columns: minmax(0, 1fr);
  gap: 1rem;
  max-width: 44rem;
  margin-inline: auto;
}

.paper table { min-width: 0 !important; }
.paper :is(.on-paper, tr, th, td) { --row-background: var(--card); background: var(--card); }
.paper td small { display: inline-block; }
.paper :is(th, td):first-child { padding-inline-start: 0; }
.paper :is(th, td):last-child { padding-inline-end: 0; }
.paper td { height: 2.125rem; padding-block: 0.2rem; }

/* Each column is as wide as its figures, and the households' names take what's left. */
.paper .with-balances table { table-layout: auto; }
.paper .with-balances :is(th, td):not(:first-child) { padding-inline: 0.4rem 0; }
.paper .with-balances :is(th, td):first-child { padding-inline-end: 0; }
.paper .with-balances td.wrap { min-width: 0; overflow-wrap: anywhere; }
.paper .with-balances td .link { white-space: nowrap; }
.paper .with-balances td small { display: block; }

.paper td .link {
  margin-inline-end: 0.25rem;
  text-align: start;
  text-decoration-color: color-mix(in srgb, currentColor 30%, transparent);
  white-space: normal;
}

@media screen {
  .paper {
    padding: 1.25rem clamp(0.75rem, 5%, 2rem) 1.5rem;
    border-radius: 0.2rem;
    background: var(--card);
    box-shadow: 0 1px 2px #0002, 0 0.4rem 1.2rem #0000000f;
  }
}

/* On paper there's just the preview, outside its pane so that it can run over several sheets. */
@media print {
  .desk, .toolbar, .preview .hint, main [role=separator] { display: none !important; }
  main :has(.desk, .preview) { display: contents; }
}
