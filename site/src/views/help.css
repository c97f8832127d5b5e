.help { width: min(40rem, 100vw - 1.5rem); max-width: none }

h2 {
  outline: none;
  font-size: 1.25rem;
}

h3 {
  margin: 1rem 0 0.25rem;
  color: var(--demand);
  font-size: 0.875rem;
}

p, ul { margin: 0.25rem 0 0.5rem }

ul { padding-left: 1.1rem }

footer {
  display: flex;
  justify-content: end;
  margin-top: 1rem;
}
