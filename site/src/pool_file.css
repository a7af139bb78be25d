/* It stays in sight below the bar, however far down the change was made. */
.unkept {
  position: sticky;
  top: 3.5rem;
  z-index: 5;
  display: flex;
  flex-wrap: wrap;
  gap: 0.5rem 1rem;
  align-items: center;
}

.unkept p { flex: 1 1 24rem; margin: 0; max-width: none }
