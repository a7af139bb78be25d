.terms { display: grid; grid-template-columns: auto minmax(0, 1fr); gap: 0.4rem 1.25rem; align-items: baseline; margin: 0 }
dt { color: var(--muted-foreground) }
dd { margin: 0; font-weight: 600; overflow-wrap: anywhere }
small { display: block; font-weight: 400 }
