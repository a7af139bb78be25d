.desk {
  display: grid;
  grid-template-columns: 20rem minmax(0, 1fr);
  gap: 1rem;
}

hr { margin: 0 }

@media (max-width: 60rem) {
  .desk { grid-template-columns: minmax(0, 1fr) }
  .controls { order: 1 }
}
