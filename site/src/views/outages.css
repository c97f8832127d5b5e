.outages { padding-bottom: 0.4rem }

header {
  display: flex;
  flex-wrap: wrap;
  gap: 0.5rem;
  align-items: center;
  justify-content: space-between;
  margin-bottom: 0.9rem;
}

@media (width < 44rem) {
  .outages {
    --lane-head: 6rem;
    --lane-tail: 2.25rem;
  }
}
