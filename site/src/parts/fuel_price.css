.fuel {
  display: grid;
  grid-template-columns: 1fr 5rem;
  gap: 0.25rem 0.75rem;
  align-items: center;
}

label { display: flex; gap: 0.45rem; align-items: center; font-weight: 600 }
#fuel-price { width: 100%; text-align: end; font-variant-numeric: tabular-nums }
input[type="range"] { grid-column: 1 / -1; width: 100% }
