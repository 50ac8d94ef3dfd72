.preview { display: flex; flex-direction: column; }

@media screen {
  .preview { height: 100%; background: var(--desk-top); }
  .tray { display: block; flex: 1; min-height: 0; margin: 0; padding: clamp(0.5rem, 3%, 1.5rem); overflow-y: auto; }
}

.picker { display: flex; align-items: center; gap: 0.15rem; min-width: 0; }
.picker select { width: 12rem; min-width: 0; min-height: 0; height: 1.9rem; padding-block: 0; text-overflow: ellipsis; }

.hint {
  display: flex;
  flex-wrap: wrap;
  justify-content: space-between;
  column-gap: 1rem;
  max-width: 44rem;
  margin: -0.3rem auto 0.5rem;
  color: var(--muted-foreground);
  font-size: 0.8125rem;
}

.hint button { font-size: inherit; }
