.desk, .writing {
  display: flex;
  flex-direction: column;
  min-height: 0;
}

.desk { height: 100%; background: var(--card); }
.writing { flex: 1; margin: 0; padding: 0; gap: 0; }

/* Where the four tabs fill the row, How to write goes under them. */
.toolbar { flex-wrap: wrap; row-gap: 0; }

/* The editor scrolls by itself on a phone too, so that the building stays in sight. */
@media (max-width: 56rem) {
  .desk { max-height: max(85svh, 34rem); border-bottom: 1px solid var(--border); }
}
