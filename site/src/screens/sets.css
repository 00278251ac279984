.totals {
  display: grid;
  grid-template-columns: repeat(4, 1fr);
  margin-block: 1.25rem;
  border-block: 1px solid var(--border);
}

.totals > div { padding: 0.6rem 1.25rem }
.totals > div:first-child { padding-inline-start: 0 }
.totals > div + div { border-inline-start: 1px solid var(--border) }
.totals dt { color: var(--muted-foreground); font-size: 0.85rem; font-weight: normal }
.totals dd { margin: 0; font: 1.75rem/1.2 var(--font-heading) }
.totals small { display: inline; color: var(--muted-foreground); font-size: 1rem }

.sets {
  display: grid;
  grid-template-columns: 21rem minmax(0, 1fr);
  align-items: start;
  gap: 1.75rem;
}

.set-list { display: grid; gap: 0.75rem; justify-items: start; order: -1; margin: 0; padding: 0; border: 0 }
.set-list > * { margin: 0 }
.set-list ul { width: 100%; margin: 0; padding: 0; list-style: none }
.set-list li { margin: 0 }

.set {
  --silhouette-size: 1.9rem;
  display: grid;
  grid-template-columns: minmax(0, 1fr) auto;
  align-items: baseline;
  gap: 0.35rem 0.5rem;
  padding: 0.65rem 0.75rem 0.8rem;
  border: 1px solid transparent;
  border-radius: var(--radius);
  color: inherit;
  text-decoration: none;
}

.set:hover { background: var(--secondary) }
.set[aria-current] { border-color: var(--border); background: var(--card); box-shadow: var(--lift) }
.set > :global(.lineup) { grid-column: 1 / -1 }
.name { font: 1.05rem/1.3 var(--font-heading); overflow-wrap: anywhere }
.name small { margin-inline-start: 0.4rem; color: var(--muted-foreground) }

/* A long list scrolls by itself, so that choosing a set doesn't lose the place. */
@media screen and (width >= 62rem) {
  .set-list ul { max-height: max(44rem, 80dvh); overflow-y: auto }
}

@media (width < 62rem) {
  .sets { grid-template-columns: minmax(0, 1fr) }
  .set-list { order: 0 }
}

@media (width < 40rem) {
  .totals { grid-template-columns: 1fr 1fr }
  .totals > div:nth-child(3) { padding-inline-start: 0; border-inline-start: 0 }
}
