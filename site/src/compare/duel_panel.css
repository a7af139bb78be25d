.duel { display: grid; grid-template-columns: 20rem minmax(0, 1fr); gap: 1rem }
.picker { display: grid; gap: 0.5rem }
.profile { --metre: 0.5px; display: flex; gap: 1rem; justify-content: space-between; padding-bottom: 0.5rem }
.profile small { flex: none }
.profile :global(svg) { flex: 0 1 auto; align-self: start }
hr { margin: 0 }

@media (max-width: 60rem) {
  .duel { grid-template-columns: minmax(0, 1fr) }
  .duel > :first-child { order: 1 }
}
