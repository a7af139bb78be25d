.quay {
  display: grid;
  grid-template-columns: repeat(auto-fit, minmax(min(100%, 30rem), 1fr));
  gap: 1rem;
}

@media (max-width: 40rem) {
  .ports :global(:is(th, td)) { padding-inline: 0.3rem }
}
