.overview :global(th) { white-space: normal }

.tile {
  display: block;
  padding: 0.3rem 0.5rem;
  border-radius: 0.3rem;
  background: color-mix(in oklab, light-dark(#59b7e0, #1d76a3) calc(var(--heat) * 85%), transparent);
}

.barred {
  background: repeating-linear-gradient(135deg, light-dark(#0000000d, #ffffff0d) 0 4px, transparent 4px 8px);
  color: var(--muted-foreground);
  font-size: 0.9em;
}
