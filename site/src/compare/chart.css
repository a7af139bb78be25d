figure { margin: 0 }
figcaption { display: flex; flex-wrap: wrap; gap: 0.2rem 1.25rem; font-variant-numeric: tabular-nums }

.key { color: var(--foreground) }

.key::before {
  content: "";
  display: inline-block;
  width: 1.5rem;
  margin-inline-end: 0.4rem;
  border-top: 3px solid var(--owner);
  vertical-align: middle;
}

.key.dashed::before { border-top-style: dashed }

.plot {
  position: relative;
  height: 16rem;
  margin: 1.25rem 1.25rem 1.6rem 2rem;
  font-size: 0.78rem;
  cursor: crosshair;
}

.plot > *, .plot span { position: absolute; pointer-events: none; white-space: nowrap }
svg { width: 100%; height: 100% }

polyline {
  fill: none;
  stroke: var(--owner);
  stroke-width: 1.25;
  stroke-linejoin: round;
  vector-effect: non-scaling-stroke;
  opacity: 0.25;
}

.chaser, .leader { stroke-width: 3; opacity: 1 }
.leader { stroke-dasharray: 8 4 }

.level { inset-inline: 0; border-top: 1px solid var(--border) }
.level span { right: calc(100% + 0.4rem); translate: 0 -50% }
.tick { top: calc(100% + 0.35rem); translate: -50% }
.level, .tick, .cursor { color: var(--muted-foreground) }

.cursor { inset-block: 0; border-left: 1px solid var(--input) }
.cursor span { bottom: 0.2rem; left: 0.3rem }

.pass {
  width: 0.9rem;
  height: 0.9rem;
  border: 3px solid var(--foreground);
  border-radius: 50%;
  background: var(--background);
  translate: -50% -50%;
}

.pass span {
  bottom: 1.1rem;
  left: 50%;
  padding: 0.1rem 0.45rem;
  border-radius: 0.3rem;
  background: var(--foreground);
  color: var(--background);
  font-size: 0.85rem;
  font-weight: 700;
}
