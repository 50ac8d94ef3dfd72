.editor {
  --gutter: 2.5rem;
  --margin: 7.75rem;
  flex: 1;
  min-height: 8rem;
  overflow-y: auto;
  background: var(--card);
}

.page {
  position: relative;
  min-height: 100%;
  padding-block: 0.5rem 2rem;
}

/* The two layers have to wrap at the same places, so a piece may change color but not width. */
.words, textarea {
  font: 0.9375rem / 1.875rem var(--font-sans);
  font-kerning: none;
  font-variant-ligatures: none;
  white-space: pre-wrap;
  overflow-wrap: break-word;
  tab-size: 4;
}

textarea {
  position: absolute;
  inset: 0;
  width: 100%;
  height: 100%;
  max-height: none;
  padding: 0.5rem var(--margin) 0 var(--gutter);
  border: 0;
  border-radius: 0;
  outline: 0;
  box-shadow: none;
  overflow: hidden;
  resize: none;
  field-sizing: fixed;
  background: none;
  color: transparent;
  caret-color: var(--foreground);
}

textarea::selection { background: #5b8def44; }

.line {
  display: grid;
  grid-template-columns: var(--gutter) minmax(0, 1fr) var(--margin);
  min-height: 1.875rem;
}

.line-number, .margin {
  padding-inline-end: 0.75rem;
  color: var(--muted-foreground);
  font-size: 0.8125rem;
  font-variant-numeric: tabular-nums;
  line-height: 1.875rem;
  white-space: nowrap;
  justify-self: end;
}

.current { background: color-mix(in srgb, var(--lamp) 14%, transparent); }
.editor:focus-within .current { box-shadow: inset 4px 0 var(--lamp); }
.is-remark { color: var(--muted-foreground); }
.is-flagged .margin { color: var(--ink-mistake); font-weight: 600; }

.as-amount, .as-cap { color: var(--ink-amount); }
.as-method { color: var(--ink-method); }
.as-payers { color: var(--ink-payers); }

.as-mistake {
  color: var(--ink-mistake);
  text-decoration: underline wavy 1px;
  text-underline-offset: 0.25em;
}

@media (max-width: 56rem) {
  .editor { --gutter: 2rem; --margin: 6rem; }

  /* A phone zooms in on a field whose text is any smaller. */
  .words, textarea { font-size: 1rem; }
}
