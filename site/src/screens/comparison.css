.comparison {
  display: grid;
  grid-template-columns: minmax(0, 1fr) auto;
  align-items: center;
  gap: 0.6rem 1rem;
  padding: 0.8rem 1rem;
  border: 1px solid var(--paper-rule);
  border-radius: var(--radius);
  background: color-mix(in oklab, var(--paper) 55%, var(--card));
}

h4 { margin: 0; font: italic 1.2rem/1.3 var(--font-heading); overflow-wrap: anywhere }
.number { margin-inline-end: 0.3rem; font-weight: 600 }
small { color: var(--muted-foreground) }
.buttons { display: flex; flex-wrap: wrap; align-items: center; gap: 0.5rem }

dl {
  display: grid;
  grid-column: 1 / -1;
  grid-template-columns: 1.3fr 1fr 1.1fr;
  gap: 0.5rem 1rem;
  margin: 0;
  padding-top: 0.6rem;
  border-top: 1px solid var(--paper-rule);
}

dl > div { display: block; min-width: 0; margin: 0 }
dt { display: flex; align-items: center; gap: 0.25rem; margin: 0; color: var(--muted-foreground); font-size: 0.8rem; font-weight: 600 }
dd { margin: 0; overflow-wrap: anywhere }
dd .accession { font-size: 1.05em }
ins { color: var(--red-ink); font-weight: 700; text-decoration: underline dotted; text-underline-offset: 0.2em }

[data-verdict=agrees] dt { color: var(--success) }
[data-verdict=near] dt { color: var(--warning) }
[data-verdict=differs] dt { color: var(--destructive) }

@media (width < 40rem) {
  .comparison, dl { grid-template-columns: minmax(0, 1fr) }
  .buttons { order: 1 }
}
