.offer {
  display: flex;
  flex-wrap: wrap;
  align-items: center;
  justify-content: space-between;
  gap: 0.5rem 1rem;
  padding: 0.75rem 1rem;
  border-radius: var(--radius);
  background: var(--muted);
}

.held { background: var(--selected) }
.held > span { font: 1.25rem var(--font-heading) }

.unfollowed { max-width: none }
