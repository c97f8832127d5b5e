.lane { margin-top: 0.5rem }

.water { min-height: clamp(5rem, 9vh, 9rem) }

.flow-area {
  fill: var(--water);
  fill-opacity: 0.3;
}

.gauge {
  display: flex;
  gap: 0.6rem;
  align-items: center;
  margin-top: 0.3rem;
}

.tank {
  display: flex;
  flex: none;
  align-items: end;
  width: 1.6rem;
  height: 3.1rem;
  overflow: hidden;
  border: 1.5px solid var(--faint);
  border-top: 0;
  border-radius: 0 0 0.5rem 0.5rem;
}

.tank div {
  width: 100%;
  background: linear-gradient(var(--water-surface), var(--water) 3px, var(--water-deep));
  transition: height 0.15s;
}

p {
  width: 4.5rem;
  margin: 0;
  color: var(--muted-foreground);
  font-size: 0.75rem;
  line-height: 1.2;
}

b {
  display: block;
  color: var(--water);
  font-size: 1.25rem;
  font-variant-numeric: tabular-nums;
}

.spent b { color: var(--surge) }

.moves {
  display: flex;
  gap: 0.25rem;
  margin-top: 0.4rem;
}

.moves button { padding-inline: 0.55rem }

@media (width < 44rem) {
  header {
    display: flex;
    flex-wrap: wrap;
    align-items: center;
    justify-content: space-between;
  }

  .tank { height: 1.75rem }
  p { width: auto }
  b { display: inline }

  /* The buttons have a line to themselves, so they stay put as the gauge's figures change. */
  .moves { width: 100% }
  .moves button { flex: 1 }
}
