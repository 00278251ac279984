.desk { position: relative; display: grid; grid-template-columns: minmax(0, 1fr); gap: 1rem; padding: 1.5rem; box-shadow: var(--lift); outline: none }
.desk > :global(*), p, h2 { margin: 0 }
.desk :global(.standing) { font: 1.1rem/1.4 var(--font-heading) }

.exhibit { --silhouette-size: 6rem; display: flex; align-items: end; gap: 1.5rem; padding-inline-end: 7rem }
.exhibit > div { min-width: 0 }
.stand { display: flex; padding-inline: 0.5rem; border-bottom: 5px solid var(--plank) }
h2 { font-size: 1.45rem; overflow-wrap: anywhere }
.facts { display: flex; flex-wrap: wrap; align-items: center; gap: 0.25rem 1rem; margin-top: 0.6rem }
.facts > :global(.tag) { font-size: 1.15rem }

.next { position: absolute; inset: 1.5rem 1.5rem auto auto }
.progress { --silhouette-size: 3.4rem; display: grid; gap: 0.5rem }

@media (width < 40rem) {
  .desk { padding: 1rem }
  .exhibit { --silhouette-size: 4rem; gap: 1rem; padding: 0 }
  .next { position: static }
  .progress { --silhouette-size: 1.9rem }
}
