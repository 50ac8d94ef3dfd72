.addressee { display: flex; align-items: center; gap: 0.75rem; }
.addressee strong { display: block; font-size: 1rem; overflow-wrap: anywhere; }
small { display: block; color: var(--muted-foreground); }

.door-plate {
  padding: 0.45rem 0.7rem;
  border: 3px double #8a6420;
  border-radius: 0.35rem;
  background: linear-gradient(160deg, #fbe6ab, #e6bb5c);
  color: #402700;
  font: 700 1.125rem var(--font-serif);
  white-space: nowrap;
}

.charges, .account { margin: 0 0 -1rem; padding: 0; list-style: none; }
:is(.charges, .account) li { margin: 0; border-top: 1px solid var(--border); }

/* An account begins with the subtotal. */
.account li:first-child { border-top-color: var(--foreground); font-weight: 600; }

.charge {
  display: flex;
  align-items: center;
  gap: 0.35rem;
  width: 100%;
  padding: 0.45rem 0;
  border-radius: 0;
}

.title { flex: 1; text-align: start; white-space: normal; overflow-wrap: anywhere; }
.charge[aria-expanded=true] { font-weight: 600; }
.printed { padding-bottom: 0.45rem; break-inside: avoid; }
.printed .charge { padding-bottom: 0; font-weight: 600; }

@media screen {
  .current {
    --tint: color-mix(in srgb, var(--lamp) 13%, var(--card));
    background: var(--tint);
    box-shadow: -0.5rem 0 var(--tint), 0.5rem 0 var(--tint);
  }

  .current .charge { background: none; }
}

.explanation { display: grid; gap: 0.45rem; padding: 0 0 0.75rem 1.35rem; font-size: 0.8125rem; }

blockquote {
  margin: 0;
  padding: 0 0 0 0.6rem;
  border-inline-start: 3px solid var(--lamp);
  color: inherit;
  overflow-wrap: anywhere;
}

.working { font-size: 0.9375rem; font-weight: 600; }
.check { display: flex; flex-wrap: wrap; justify-content: space-between; gap: 0.25rem 1rem; color: var(--ink-amount); }
.check button { font-size: inherit; }

footer { display: grid; gap: 0.2rem; font-size: 0.8125rem; }
.advance { color: var(--ink-amount); font-size: 0.9375rem; font-weight: 600; }
.note { white-space: pre-line; overflow-wrap: anywhere; }
.draft { color: var(--ink-mistake); }
