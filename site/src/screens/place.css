.gaps { margin-bottom: 0.5rem }

footer {
  position: sticky;
  bottom: 0;
  display: flex;
  justify-content: end;
  gap: 0.5rem;
  padding-block: 0.75rem;
  border-top: 1px solid var(--border);
  background: var(--background);
}

.placed { display: grid; gap: 1rem; padding: 1.5rem; box-shadow: var(--lift); outline: none }
.placed > :global(*) { margin: 0 }

/* On a phone the screens' bar is at the bottom. */
@media (width < 48rem) {
  footer { position: static }
}
