.advice {
  display: flex;
  flex-wrap: wrap;
  gap: 0.5rem 0.75rem;
  align-items: center;
  margin-top: 0.75rem;
  padding: 0.45rem 0.75rem;
  border-radius: var(--radius);
  background: var(--water-wash);
}

.advice > :global(svg) {
  width: 1.375rem;
  height: 1.375rem;
  color: var(--water);
}

.advice > div:first-of-type { flex: 1 1 16rem }
.advice .row { --gap: 0.375rem }
.advice p { margin: 0 }
.advice .muted { font-size: 0.75rem }
