section { margin-top: 2rem; padding-top: 1.25rem; border-top: 1px solid var(--border) }
section > * { margin-block: 0 }
