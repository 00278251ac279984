.editor {
  --code-min-height: 24rem;
  --code-max-height: 24rem;
  display: grid;
  grid-template-columns: minmax(0, 1fr) 20rem;
  align-items: start;
  gap: 1.5rem;
}

.problems {
  margin: 0;
  padding: 0.6rem 0.9rem;
  border-radius: var(--radius);
  background: var(--warning-soft);
  list-style: none;
}

h2 { margin-block: 1.75rem 0.75rem; font-size: 1.3rem }

@media (width < 62rem) {
  .editor { grid-template-columns: minmax(0, 1fr) }
}
