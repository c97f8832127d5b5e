.cursor {
  position: absolute;
  z-index: 1;
  inset-block: 0;
  border-inline: 1px solid var(--cursor-edge);
  background: var(--cursor);
  pointer-events: none;
}

.locked-hours {
  position: absolute;
  inset: 0 auto 0 0;
  border-right: 2px dashed var(--locked);
  background: repeating-linear-gradient(45deg in srgb, var(--locked-hatch) 0 1px, transparent 1px 7px);
  color: var(--locked);
  pointer-events: none;
}

.locked-hours :global(svg) {
  position: absolute;
  inset: 0.15rem 0.15rem auto auto;
  width: min(0.8rem, 100%);
  height: 0.8rem;
}
