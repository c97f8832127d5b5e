.lock-bar {
  display: flex;
  flex-wrap: wrap;
  gap: 0.25rem;
  align-items: center;
  justify-content: space-between;
  padding: 0 1rem 0.5rem;
  background: var(--card);
  font-variant-numeric: tabular-nums;
}

p {
  display: flex;
  gap: 0.35rem;
  align-items: center;
  margin: 0;
  color: var(--muted-foreground);
  font-size: 0.75rem;
}

.has-lock p {
  color: var(--foreground);
  font-weight: 600;
}

.row {
  --gap: 0.125rem;

  margin-left: auto;
}
