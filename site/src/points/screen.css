.desk {
  display: grid;
  grid-template-columns: 20rem minmax(0, 1fr);
  gap: 1rem;
}

.controls { grid-row: span 2 }

hr { margin: 0 }

@media (max-width: 60rem) {
  .desk { grid-template-columns: minmax(0, 1fr) }
  .controls, .owners { order: 1 }
}
