.pieces { display: grid; gap: 1rem; max-width: none; padding: 1.25rem 1.5rem; box-shadow: var(--lift) }
.pieces > * { margin: 0 }
ol { display: grid; gap: 0.5rem; padding: 0; list-style: none }

li {
  display: grid;
  grid-template-columns: 10rem 2fr 5rem 1.3fr 1.3fr auto;
  align-items: end;
  gap: 0.5rem 0.75rem;
  margin: 0;
}

label { min-width: 0; margin: 0 }
input { width: 100%; min-width: 0 }
.numbers { padding-block: 0.5rem; font-size: 0.95em; white-space: normal }
footer { display: flex; flex-wrap: wrap; justify-content: start; gap: 0.5rem }

/* The first row's labels head the columns. */
@media (width >= 52rem) {
  li + li label > span { display: none }
}

@media (width < 52rem) {
  .pieces { padding: 1rem }
  li { grid-template-columns: 1fr 1fr; padding-bottom: 0.75rem; border-bottom: 1px solid var(--border) }
  li > button { grid-area: 1 / 2; justify-self: end }
}
