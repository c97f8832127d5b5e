.settings {
  display: grid;
  grid-template-columns: repeat(2, minmax(0, 1fr));
  gap: 0.5rem 1.25rem;
}

h2 { grid-column: 1 / -1 }

label { gap: 0.1rem }

span {
  display: flex;
  justify-content: space-between;
  color: var(--muted-foreground);
  font-size: 0.75rem;
  font-weight: 400;
  white-space: nowrap;
}

b {
  color: var(--foreground);
  font-variant-numeric: tabular-nums;
}

input { width: 100% }
