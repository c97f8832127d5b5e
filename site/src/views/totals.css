.totals {
  display: grid;
  grid-template-columns: 1fr 1.15fr;
  gap: 0.75rem;
  margin: 0;
}

dt, dd {
  margin: 0;
  color: var(--muted-foreground);
  font-size: 0.75rem;
}

dt { font-weight: 600 }

dt + dd {
  color: var(--foreground);
  font-size: 1.625rem;
  font-weight: 650;
  font-variant-numeric: tabular-nums;
  line-height: 1.2;
}

.alarm dt + dd { color: var(--short) }
