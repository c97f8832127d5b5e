.captions {
  display: flex;
  justify-content: space-between;
  margin: 0 0 0.3rem;
  color: var(--muted-foreground);
  font-size: 0.6875rem;
}

.timeline {
  position: relative;
  display: grid;
  gap: 2px;
}

.lane { height: 1.125rem }

button {
  display: flex;
  gap: 0.4rem;
  align-items: center;
  justify-content: start;
  height: 100%;
  min-height: 0;
  padding: 0;
  font-size: 0.8125rem;
  line-height: 1;
  white-space: nowrap;
}

button :global(svg) {
  width: 0.875rem;
  height: 0.875rem;
  color: var(--faint);
}

button:hover :global(svg) { color: var(--supply) }
.protected button, .protected button :global(svg) { color: var(--protected-name) }

.track {
  position: relative;
  border-radius: 2px;
  background: linear-gradient(to right, var(--grid) 1px, var(--track) 1px) 0 0 / calc(100% / 8) 100%;
}

.protected .track { background: var(--protected-wash) }

.note {
  position: absolute;
  inset-inline: 0;
  container-type: inline-size;
  overflow: hidden;
  color: var(--protected-note);
  font-size: 0.6875rem;
  line-height: 1.125rem;
  text-indent: 0.625rem;
  text-overflow: ellipsis;
  white-space: nowrap;
}

/* After a late turn there's no room for the note, and the shield says as much. */
@container (width < 5.75rem) {
  .note span { display: block; opacity: 0 }
}

.turn {
  position: absolute;
  z-index: 1;
  pointer-events: none;
  inset-block: 0;
  container-type: inline-size;
  border-radius: 3px;
  background: var(--turn);
  color: var(--on-turn);
  font-weight: 600;
  line-height: 1.125rem;
  text-align: center;
  white-space: nowrap;
}

/* The times shrink a little to fit, since two hours is under 60 pixels on a laptop. */
.turn span {
  display: block;
  overflow: hidden;
  font-size: min(0.625rem, 16cqw);
}

/* A screen reader still gets the times of a turn that's too narrow to show them. */
@container (width < 3.5rem) {
  .turn span { height: 1px }
}

.surges::after {
  content: "";
  position: absolute;
  inset: 15% auto 15% 100%;
  width: min(0.5rem, 50cqw);
  background: var(--surge);
  clip-path: polygon(0 0, 100% 100%, 0 100%);
}

.minutes {
  align-self: center;
  padding-left: 0.5rem;
  color: var(--muted-foreground);
  font-size: 0.75rem;
  font-variant-numeric: tabular-nums;
  line-height: 1;
  text-align: right;
}

.overlay {
  position: absolute;
  inset: 0 var(--lane-tail) 0 var(--lane-head);
}

/* A mark may go as it's pressed, so the overlay takes its presses, up to the top of its flag. */
.overlay::before {
  content: "";
  position: absolute;
  inset: -0.8rem 0 0;
}

.shortfall {
  position: absolute;
  pointer-events: none;
  inset-block: 0;
  border-inline: 1px solid var(--short);
  background: repeating-linear-gradient(135deg in srgb, var(--short-stripe) 0 2px, transparent 2px 6px);
}

.shortfall span {
  position: absolute;
  inset: auto -1px 100%;
  border-radius: 3px 3px 0 0;
  background: var(--short);
  color: var(--on-short);
  font-size: 0.6875rem;
  font-weight: 800;
  line-height: 0.8rem;
  text-align: center;
}

@media (width < 44rem) {
  .lane { height: 1.5rem }
  .note { line-height: 1.5rem }
  .surges::after { width: 0.2rem }
}
