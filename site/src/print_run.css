@media screen {
  .print-run { width: 44rem; max-width: calc(100vw - 1rem); background: var(--desk-top); }
  .controls { display: flex; flex-wrap: wrap; align-items: center; gap: 0.5rem; }
  .controls h2 { flex: 1; font-family: var(--font-serif); }
  .controls p { width: 100%; }
  .leaf { margin-top: 1rem; }
}

@media print {
  .controls { display: none; }
  .leaf + .leaf { break-before: page; }
}
