.top-bar {
  display: flex;
  flex-wrap: wrap;
  gap: 0.5rem 1.5rem;
  align-items: center;
  justify-content: space-between;
}

hgroup {
  display: flex;
  flex-wrap: wrap;
  gap: 0 1rem;
  align-items: baseline;
}

h1 { font-size: 1.375rem }

h1 :global(svg) {
  margin-right: 0.5rem;
  color: var(--demand);
}

p {
  margin: 0;
  color: var(--muted-foreground);
}

.row { --gap: 0.25rem }

.scenario {
  display: grid;
  max-width: 17rem;
  padding-block: 0.2rem;
  white-space: normal;
}

.scenario small { color: var(--muted-foreground) }
