aside { padding: 1rem 1.1rem; border-radius: var(--radius); background: var(--paper) }
p { margin: 0 0 0.9rem }
dl { display: grid; grid-template-columns: auto 1fr; align-items: baseline; gap: 0.5rem 0.9rem; margin: 0 }
dt { margin: 0; color: var(--red-ink) }
dd { margin: 0; font-size: 0.9rem }
