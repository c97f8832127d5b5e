.hours {
  position: relative;
  height: 1.25rem;
}

.hours span, .level span {
  position: absolute;
  color: var(--muted-foreground);
  font-size: 0.6875rem;
  font-variant-numeric: tabular-nums;
}

.hours span {
  top: 0.2rem;
  translate: -50% 0;
}

.level {
  position: absolute;
  inset-inline: 0;
  border-top: 1px solid var(--grid);
}

.level span {
  left: calc(100% + 0.5rem);
  translate: 0 -55%;
  cursor: default;
}

.strip { display: block }

@media (width < 44rem) {
  .hours span:nth-child(even) { display: none }
}
