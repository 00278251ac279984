.diagram { display: grid; gap: 0.9rem; padding: 1.25rem 1.5rem; box-shadow: var(--lift) }
header { display: grid; gap: 0.25rem }
header > *, .diagram > * { margin: 0 }
h2 { font-size: 1.45rem; overflow-wrap: anywhere }
h2 .accession { margin-inline-start: 0.6rem; color: var(--muted-foreground); font-size: 0.7em }
.summary:not(.success) { color: var(--muted-foreground) }

.actions { margin-top: 0.35rem }
.actions:empty { display: none }

.sides {
  display: grid;
  grid-template-columns: minmax(0, 1fr) 16% minmax(0, 1.1fr);
  align-items: start;
}

h3 {
  margin: 0 0 0.4rem;
  color: var(--muted-foreground);
  font: 600 0.72rem var(--font-sans);
  letter-spacing: 0.08em;
  text-transform: uppercase;
}

h3 + h3 { grid-column: 3 }
ol, ul { margin: 0; padding: 0; list-style: none }
li { margin: 0 }
.register li, .shelf a { display: flex; align-items: center; gap: 0.6rem }

.register { background: var(--paper); box-shadow: var(--lift) }
.register li { padding-inline-end: 0.75rem; border-bottom: 1px solid var(--paper-rule) }
.register [data-presence=possible] small { color: var(--warning) }
.register [data-presence=missing] small { color: var(--red-ink); font-weight: 600 }
.listed, .script, .size { font-family: var(--font-heading); font-style: italic }
.script { font-size: 1.05rem }
.size { margin-inline-start: 0.6rem; color: var(--muted-foreground); font-size: 0.85em }

.listed {
  display: grid;
  place-items: center end;
  align-self: stretch;
  min-width: 4.75rem;
  padding-inline: 0.5rem;
  border-inline-end: 3px double color-mix(in oklab, var(--red-ink) 55%, transparent);
}

.threads { width: 100%; overflow: visible }

.threads path {
  fill: none;
  stroke: var(--warning-mark);
  stroke-width: 1.5;
  stroke-dasharray: 4 4;
  vector-effect: non-scaling-stroke;
  transition: opacity 0.15s;
}

.threads .found { stroke: var(--primary-text); stroke-width: 2; stroke-dasharray: none }
.pointing path:not(.lit) { opacity: 0.15 }

h4 {
  margin: 0;
  overflow: hidden;
  font: 600 0.78rem/2.1rem var(--font-sans);
  text-overflow: ellipsis;
  white-space: nowrap;
}

.shelf { --silhouette-size: 2.3rem; box-shadow: 0 4px 0 var(--plank) }
.shelf a { padding-inline: 0.4rem; background: var(--warning-soft); color: inherit; text-decoration: none }
.shelf .found { background: var(--muted) }
.shelf a:hover { background: var(--selected) }
.shelf a > :global(.tag) { flex: none; max-width: 45% }

footer { display: flex; flex-wrap: wrap; gap: 0.25rem 1.5rem; color: var(--muted-foreground); font-size: 0.8rem }
.key { display: flex; align-items: center; gap: 0.5rem }
.key::before { content: ""; width: 1.75rem; border-top: 2px dashed var(--warning-mark) }
.key.found::before { border-top: 2px solid var(--primary-text) }

@media (width < 40rem) {
  .diagram { padding: 1rem 0.6rem }
  .sides { grid-template-columns: minmax(0, 1fr) 11% minmax(0, 1fr) }
  .size, .now, .shelf .words { display: none }
  .shelf { --silhouette-size: 1.8rem; font-size: 0.8rem }
  .shelf a { gap: 0.2rem; padding-inline: 0.15rem }
  .register li { gap: 0.35rem; padding-inline-end: 0.2rem }
  .listed { min-width: 2.9rem; padding-inline: 0.25rem; font-size: 0.85rem }
  .script { font-size: 0.92rem }
  .shelf a > :global(.tag) { flex: initial; max-width: none }
}
