.timeline {
  --day: calc(100% / var(--days));
  position: relative;
  width: 100%;
  min-width: 5rem;
  height: 1rem;
  background: linear-gradient(to right, var(--owner) max(100% - 2px, 70%), transparent 0) 0 / var(--day);
}

.spell {
  position: absolute;
  inset-block: 0;
  left: calc(var(--from) * var(--day));
  width: calc(var(--length) * var(--day));
  min-width: 0;
  min-height: 0;
  padding: 0;
  border-radius: 0;
  background: repeating-linear-gradient(135deg, var(--input) 0 1px, var(--background) 1px 5px);
  cursor: pointer;
}
