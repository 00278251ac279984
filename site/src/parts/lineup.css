.lineup {
  display: flex;
  flex-wrap: wrap;
  align-items: end;
  row-gap: 0.25rem;
}

.lineup > span {
  display: flex;
  border-bottom: 3px solid var(--plank);
}

small { margin-inline-start: 0.5rem; color: var(--muted-foreground) }
