.ship { display: flex; gap: 0.75rem; align-items: center; min-height: 2.3rem }
.ship small { display: block; color: var(--muted-foreground); white-space: normal }

.berth { --metre: 0.36px; flex: none; width: 5.6rem; margin-bottom: 0.4rem }
.berth :global(svg) { max-width: 100% }
