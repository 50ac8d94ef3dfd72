/* Its height is fixed, so that the editor doesn't move under a click. */
.caption {
  display: grid;
  flex: none;
  align-items: center;
  height: 3.5rem;
  padding: 0 1rem 0.3rem;
  overflow-y: auto;
  background: #1d1c3f;
  color: #e6e4f7;
  font-size: 0.875rem;
  line-height: 1.4;
}

strong { color: var(--lamp); }
.muted { color: #b9b6da; }
.flag, .flag strong { color: #ffb3ad; }

@media (max-width: 36rem) {
  .caption { height: 4.4rem; font-size: 0.8125rem; }
}
