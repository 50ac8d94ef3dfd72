.letterhead-form {
  display: grid;
  grid-template-columns: repeat(2, minmax(0, 1fr));
  gap: 0.75rem 1rem;
  padding: 1rem;
  overflow-y: auto;
}

.whole-row { grid-column: 1 / -1; }
