.handle {
  position: absolute;
  width: 0.625rem;
  height: 0.625rem;
  border: 2px solid var(--tone);
  border-radius: 50%;
  background: var(--card);
  translate: -50% 50%;
  touch-action: none;
}

/* A locked level has a small square in place of a dot to drag. */
.handle.locked {
  width: 0.3125rem;
  height: 0.3125rem;
  border-radius: 0;
  background: var(--tone);
}

.handle:is(.held, :focus-visible) {
  z-index: 2;
  outline: 4px solid color-mix(in srgb, var(--tone) 35%, transparent);
  outline-offset: 0;
  background: var(--tone);
}

.handle span {
  position: absolute;
  bottom: 1rem;
  left: 50%;
  visibility: hidden;
  padding: 0.05rem 0.4rem;
  border-radius: 4px;
  background: var(--tone);
  color: var(--on-curve);
  font-size: 0.75rem;
  font-weight: 700;
  white-space: nowrap;
  translate: -50% 0;
  pointer-events: none;
}

.handle:is(.held, :focus-visible) span { visibility: visible }

@media (width < 44rem) {
  .handle {
    width: 0.4375rem;
    height: 0.4375rem;
    border-width: 1.5px;
  }
}
