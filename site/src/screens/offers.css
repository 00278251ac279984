.offers { display: grid; grid-template-columns: minmax(0, 38rem); gap: 0.6rem; border-top: 1px solid var(--border) }
h2 { font-size: 1.25rem }
.offers > :global(*) { width: 100%; margin: 0 }
ul { padding: 0; list-style: none }
li { display: flex; align-items: center; gap: 0.75rem; height: 3rem; margin: 0; border-bottom: 1px solid var(--border) }

@media screen {
  ul { max-height: 20rem; overflow-y: auto }
}
