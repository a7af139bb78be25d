ul { display: grid; gap: 0.55rem; margin: 0; padding: 0; list-style: none }

li {
  margin: 0;
  display: grid;
  grid-template-columns: minmax(0, 1fr) auto;
  column-gap: 0.5rem;
}

.name { overflow: hidden; font-weight: 600; text-overflow: ellipsis; white-space: nowrap }
.share { font-variant-numeric: tabular-nums }
input { grid-column: 1 / -1; width: 100%; --primary: var(--voyage); --ring: var(--voyage) }
