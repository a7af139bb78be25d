.chips { display: flex; flex-wrap: wrap; gap: 0.35rem }
.chips button { max-width: 100%; overflow: hidden; border-radius: 1rem }

.chips [aria-pressed="true"] {
  border-color: var(--primary);
  background: var(--primary);
  color: var(--primary-foreground);
}
