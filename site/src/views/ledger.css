dl {
  display: grid;
  gap: 0;
  margin: 0.3rem 0;
  font-size: 0.8125rem;
  font-variant-numeric: tabular-nums;
}

dl > div {
  display: flex;
  align-items: center;
  justify-content: space-between;
  min-height: 1.625rem;
}

dt {
  color: var(--tone);
  font-weight: 500;
}

dd { margin: 0 }

input.typed {
  display: inline-block;
  width: 3.5rem;
  height: 1.5rem;
  min-height: 0;
  padding: 0 0.35rem;
  border-radius: 5px;
  font-size: inherit;
  text-align: right;
}

.spare { --tone: var(--foreground) }

.spare, .short {
  margin-top: 0.2rem;
  border-top: 1px solid var(--border);
  color: var(--tone);
  font-weight: 700;
}

p {
  min-height: 2lh;
  margin: 0;
  color: var(--muted-foreground);
  font-size: 0.75rem;
}
