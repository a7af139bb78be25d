.passage {
  padding: 0.9rem 1.1rem;
  border-radius: 0.6rem;
  display: grid;
  grid-template-columns: auto minmax(0, 1fr) auto;
  gap: 0.75rem 1.5rem;
  align-items: center;
  background: var(--sea);
}

.call, .sea { display: grid }
.call:last-child { text-align: end }
.call a { font-family: var(--font-heading); font-size: 1.35rem; font-weight: 700 }
.sea { gap: 0.3rem; text-align: center }
.sea > :first-child { font-weight: 600 }

/* A dashed line from a dot to an arrowhead. */
.track {
  height: 0.7rem;
  display: flex;
  justify-content: space-between;
  background: repeating-linear-gradient(to right, var(--voyage) 0 9px, transparent 9px 15px) center / 99% 2px no-repeat;
}

.track::before, .track::after { content: ""; width: 0.7rem; background: var(--voyage) }
.track::before { border-radius: 50% }
.track::after { clip-path: polygon(0 0, 100% 50%, 0 100%) }

@media (max-width: 50rem) {
  .passage { grid-template-columns: 1fr 1fr; align-items: start }
  .sea { grid-area: 2 / 1 / 3 / 3 }
}
