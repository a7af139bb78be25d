.desk {
  display: grid;
  grid-template-columns: 20rem minmax(0, 1fr);
  gap: 1rem;
}

.controls { grid-row: span 2 }

/* The sliders stay beside a fleet that's taller than the window. */
@media (min-width: 60.01rem) {
  .controls {
    position: sticky;
    top: 4rem;
    max-height: calc(100dvh - 4.5rem);
    overflow-y: auto;
  }
}

hr { margin: 0 }

@media (max-width: 60rem) {
  .desk { grid-template-columns: minmax(0, 1fr) }
  .controls, .owners { order: 1 }
}
