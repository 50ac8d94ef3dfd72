.unreadable {
  display: flex;
  flex-wrap: wrap;
  align-items: center;
  gap: 0.5rem;
  margin: 0;
  border-radius: 0;
}

p { flex: 1 1 20rem; }

@media print {
  .unreadable { display: none; }
}
