.totals { display: grid; grid-template-columns: repeat(auto-fit, minmax(9.5rem, 1fr)); gap: 0.5rem 1rem; padding: 0.25rem }
.totals dt { display: flex; align-items: center; gap: 0.5rem; font-size: 1.1rem; font-weight: 700; color: var(--foreground) }
.totals dd { margin: 0; padding-inline-start: 1.85rem; font-size: 0.82rem; color: var(--muted-foreground) }
