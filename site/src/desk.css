.desk, .writing {
  display: flex;
  flex-direction: column;
  min-height: 0;
}

.desk { height: 100%; background: var(--card); }
.writing { flex: 1; margin: 0; padding: 0; gap: 0; }
