@import "stet/look";

@palette { color: #3d3f8f; gray: warm }

:root {
  --font-serif: "Iowan Old Style", "Palatino Linotype", Georgia, "Liberation Serif", serif;

  /* The light in the windows of the flats that pay, which also marks their rule. */
  --lamp: #ffbe3d;

  /* The parts of a sentence. */
  --ink-amount: light-dark(#0b7043, #6fdba5);
  --ink-method: light-dark(#4547c4, #aeb0ff);
  --ink-payers: light-dark(#975400, #ffc861);
  --ink-mistake: light-dark(#c0222c, #ff8f8f);
}

.app { height: 100dvh; }

.toolbar {
  display: flex;
  flex: none;
  align-items: center;
  justify-content: space-between;
  gap: 0.5rem;
  padding-inline: 1rem 0.5rem;
  border-bottom: 1px solid var(--border);
  background: var(--card);
}

.toolbar [role=tablist] { border: 0; box-shadow: none; }
