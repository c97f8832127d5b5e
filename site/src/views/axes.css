.hours {
  position: relative;
  height: 1.25rem;
}

span {
  position: absolute;
  color: var(--muted-foreground);
  font-size: 0.6875rem;
  font-variant-numeric: tabular-nums;
}

.hours span {
  top: 0.2rem;
  translate: -50% 0;
}

.level {
  position: absolute;
  inset-inline: 0;
  border-top: 1px solid var(--grid);
}

.level span {
  left: calc(100% + 0.5rem);
  translate: 0 -55%;
}

.cursor {
  position: absolute;
  z-index: 1;
  inset-block: 0;
  border-inline: 1px solid #ffffff45;
  background: #ffffff14;
  pointer-events: none;
}

@media (width < 44rem) {
  .hours span:nth-child(even) { display: none }
}
