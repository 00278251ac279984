.identify {
  display: grid;
  grid-template-columns: 21rem minmax(0, 1fr);
  align-items: start;
  gap: 1.75rem;
}

.queue { --silhouette-size: 2rem; order: -1 }
ul { margin: 0 0 1.25rem; padding: 0; list-style: none }
li { margin: 0 }
h2 { margin: 0 0 0.35rem 0.6rem; color: var(--muted-foreground); font: 600 0.8rem var(--font-sans) }

.queue a {
  display: flex;
  align-items: center;
  gap: 0.6rem;
  height: 3rem;
  padding-inline: 0.5rem;
  border: 1px solid transparent;
  border-radius: var(--radius);
  color: inherit;
  text-decoration: none;
}

.queue a:hover { background: var(--secondary) }
.queue a[aria-current] { border-color: var(--border); background: var(--card); box-shadow: var(--lift) }
.queue a > :global(.tag) { max-width: 40% }

@media screen and (width >= 62rem) {
  .queue { max-height: max(44rem, 80dvh); overflow-y: auto }
}

@media (width < 62rem) {
  .identify { grid-template-columns: minmax(0, 1fr) }
  .queue { order: 0 }
}
