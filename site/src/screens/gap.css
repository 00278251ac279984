.gap {
  --silhouette-size: 2.1rem;
  display: block;
  min-width: 0;
  margin: 0 0 0.75rem;
  padding: 0.6rem 0.75rem 0.4rem;
  border: 1px solid var(--paper-rule);
  border-radius: var(--radius);
  background: color-mix(in oklab, var(--paper) 55%, var(--card));
}

legend { float: inline-start; width: 100%; margin: 0 0 0.35rem; padding-inline: 0.5rem; font: italic 1.2rem/1.3 var(--font-heading) }
legend small { display: inline; margin-inline-start: 0.5rem; font: 0.8rem var(--font-sans) }
small { color: var(--muted-foreground) }

.option { clear: both; display: flex; flex-wrap: wrap; align-items: center; gap: 0.25rem 0.75rem; margin: 0; padding: 0.35rem 0.5rem; border-radius: var(--radius); font-weight: normal }
.gap > .option:has(:checked) { background: var(--card); box-shadow: var(--lift) }
.rest { clear: both; display: flex; flex-wrap: wrap; align-items: center; gap: 0 1rem }

.evidence { display: grid; flex: 0 1 34rem; grid-template-columns: repeat(3, minmax(0, 1fr)); gap: 0.5rem }
.evidence > span { display: grid; align-content: start; justify-items: start; overflow-wrap: anywhere }
.evidence small { display: flex; align-items: center; gap: 0.25rem; font-size: 0.75rem; font-weight: 600 }
.evidence :global(.tag) { white-space: normal }
[data-verdict=agrees] small { color: var(--success) }
[data-verdict=near] small { color: var(--warning) }
[data-verdict=differs] small { color: var(--destructive) }

@media (width < 52rem) {
  .evidence { flex-basis: 100% }
}
