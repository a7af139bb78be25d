.profit { display: flex; gap: 0.5rem; align-items: center; justify-content: end }
.profit strong { min-width: 4.2rem }

.bar {
  width: 9rem;
  height: 0.7rem;
  border-radius: 2px;
  background: linear-gradient(to right, var(--voyage) calc(var(--part) * 100%), var(--sea) 0);
}

/* The profits need the room more than their bars do. */
@media (max-width: 72rem) {
  .bar { display: none }
  .worksheet :global(td:first-child) { min-width: 6rem }
}
