.notices { display: grid; gap: 0.4rem; margin-block: -0.75rem 1.25rem }
.notices:empty { display: none }

.notices p {
  display: flex;
  flex-wrap: wrap;
  align-items: center;
  gap: 0.3rem 0.6rem;
  max-width: none;
  margin: 0;
  padding: 0.4rem 0.5rem 0.4rem 0.9rem;
  border-radius: var(--radius);
  background: var(--warning-soft);
}

.notices .example { background: var(--paper) }
.example button { border: 1px solid var(--input); background: var(--card) }
.example span { flex: 1 1 14rem }

@media print {
  .notices { display: none }
}
