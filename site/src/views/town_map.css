.town {
  overflow: hidden;
  border: 1px solid var(--border);
  border-radius: 12px;
  transition: background-color 0.45s linear;
}

header, footer {
  display: flex;
  gap: 0.75rem;
  align-items: center;
  padding: 0.5rem 1rem;
}

header {
  align-items: baseline;
  padding-bottom: 0.1rem;
}

h2 {
  font-size: 1.25rem;
  font-variant-numeric: tabular-nums;
}

p {
  margin: 0;
  font-size: 0.8125rem;
}

p b { color: var(--short-in-town) }

ul {
  display: grid;
  grid-template-columns: repeat(4, minmax(0, 1fr));
  margin: 0;
  padding: 0;
  list-style: none;
}

li {
  --light: var(--window-lit);

  display: grid;
  margin: 0;
  padding-top: 0.15rem;
  font-size: 0.6875rem;
  line-height: 1.2;
  text-align: center;
  white-space: nowrap;
}

li svg {
  width: 100%;
  max-height: 4rem;
}

li b, li small { background: var(--caption) }

li b {
  padding-top: 0.1rem;
  font-weight: 600;
}

li small {
  padding-bottom: 0.2rem;
  color: var(--muted-foreground);
  font-size: 0.65625rem;
}

.walls { fill: var(--building) }

.windows {
  fill: var(--light);
  filter: drop-shadow(0 0 2.5px var(--light));
  transition: fill 0.25s, filter 0.25s;
}

.is-dark { --light: var(--window-dark) }
.is-dark b, .is-dark small { color: var(--off-in-town) }
.is-surging { --light: var(--surge) }
.is-surging small { color: var(--surge) }
.is-guarded small { color: var(--supply) }

footer { background: var(--card) }
footer button { flex: 0 0 7.5rem }
footer input { flex: 1 }

@media (prefers-reduced-motion: no-preference) {
  .flickers li:not(.is-dark) .windows { animation: brownout 2.4s infinite }
}

@keyframes brownout {
  0%, 55%, 75%, 100% { opacity: 1 }
  65% { opacity: 0.45 }
}
