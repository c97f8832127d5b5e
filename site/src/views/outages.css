.outages { padding-top: 0.4rem }

header {
  display: flex;
  flex-wrap: wrap;
  gap: 0.25rem 1.25rem;
  align-items: center;
}

header .row { --gap: 0.25rem }

.outages :global([role="tablist"]) {
  margin: 0;
  border: 0;
  box-shadow: none;
}

.outages :global([role="tabpanel"]) {
  margin: 0;
  padding: 0.25rem 0 0;
}

p {
  margin: 0.4rem 0 0;
  color: var(--muted-foreground);
  font-size: 0.8125rem;
}

#changes {
  margin-bottom: 0.5rem;
  color: var(--foreground);
}

/* A line never breaks in the middle of a turn's times. */
.unbroken { white-space: nowrap }

b { color: var(--short) }

@media (width < 44rem) {
  .outages {
    --lane-head: 6rem;
    --lane-tail: 2.25rem;
  }
}
