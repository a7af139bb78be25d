.mix { display: flex; width: 10rem; max-width: 100%; height: 0.4rem; margin-top: 0.15rem }
.mix span { flex-basis: 0; background: var(--voyage) }
.weightings :global(th), .overtaken { white-space: normal }
