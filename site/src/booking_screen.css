.facts { display: grid; grid-template-columns: auto minmax(0, 1fr); gap: 0.75rem 1.25rem; margin: 0 }
.facts dt { color: var(--muted-foreground) }
.facts dd { margin: 0; overflow-wrap: anywhere }
