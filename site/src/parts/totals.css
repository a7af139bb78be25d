/* A card would put the three amounts side by side, and a phone has room for one. */
@media (max-width: 40rem) {
  .totals :global(td.numeric) { flex-basis: 100%; display: grid; grid-template-columns: 7.75rem 1fr; align-items: baseline }
}
