/* A column is wide enough for the longest amount. */
dl {
  margin: 0;
  display: grid;
  grid-template-columns: repeat(auto-fit, minmax(min(100%, max(9rem, var(--longest) * 0.7rem + 1rem)), 1fr));
  gap: 1rem;
}

dl > div { padding-inline-start: 0.7rem; border-inline-start: 4px solid var(--owner) }
dt { color: var(--muted-foreground); overflow-wrap: anywhere }
dd { margin: 0 }
.paid { font-size: 1.2rem; font-weight: 700; font-variant-numeric: tabular-nums }
