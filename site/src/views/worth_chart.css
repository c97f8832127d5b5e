.lane { margin-top: 0.875rem }

.lane .legend {
  gap: 0 0.875rem;
  margin-top: 0.1rem;
}

.worths {
  display: flex;
  height: 4.75rem;
}

/* The border is room for the mark, where neither the bars nor the tooltip can cover it. */
.worths button {
  position: relative;
  flex: 1;
  min-width: 0;
  height: 100%;
  padding: 0;
  border-width: 0;
  border-bottom: 1rem solid transparent;
  border-radius: 3px;
  opacity: 1;
}

.worths button:hover { background: var(--grid) }

.worths span {
  position: absolute;
  width: 34%;
  min-height: 1px;
  border-radius: 2px;
  background: var(--tone);
}

.worths .release { left: 14% }

.worths .next {
  right: 14%;
  opacity: var(--next-opacity);
}

.worths .harmful { background: var(--short) }

/* The mark may go as it's pressed, so the button takes its presses. */
.worths .worsens {
  position: absolute;
  pointer-events: none;
  top: calc(100% + 0.15rem);
  left: 69%;
  width: min(0.75rem, 80%);
  translate: -50% 0;
}

.worths .worsens, .legend .worsens::before {
  border-radius: 2px;
  background: var(--short);
  color: var(--on-short);
  font-size: 0.6875rem;
  font-weight: 800;
  line-height: 0.75rem;
  text-align: center;
}

.legend .worsens::before { content: "!" }

.worths .best {
  outline: 1px solid var(--best-edge);
  outline-offset: 1px;
  background: var(--best-wash);
}

.best .next {
  background: var(--best);
  opacity: 1;
}

/* The text may wrap, and the page mustn't jump as the hour changes. */
.reading {
  grid-column: 2 / -1;
  min-height: 2lh;
  margin: 0.25rem 0 0;
  color: var(--muted-foreground);
  font-size: 0.75rem;
}

@media (width < 44rem) {
  .reading { min-height: 3lh }
}

@media (width < 24rem) {
  .reading { min-height: 4lh }
}
