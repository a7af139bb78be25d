.race {
  --lane: 3.1rem;
  --before: 11rem;
  --after: 6.5rem;
  --berth: 7.5rem;
  --metre: calc(var(--berth) / var(--longest));
  position: relative;
  padding-top: 1.2rem;
}

ul {
  position: relative;
  height: calc(var(--lanes) * var(--lane));
  margin: 0;
  padding: 0;
  list-style: none;
}

.lane {
  position: absolute;
  inset: 0 0 auto;
  height: var(--lane);
  margin: 0;
  display: grid;
  grid-template-columns: 1.6rem calc(var(--before) - 1.6rem) minmax(0, 1fr) var(--after);
  align-items: center;
  translate: 0 calc(var(--place) * var(--lane));
}

.rank { color: var(--muted-foreground); font-family: var(--font-heading); font-size: 1.1rem }

.who, .score { display: grid; line-height: 1.25 }
.who > * { overflow: hidden; padding-right: 0.5rem; text-overflow: ellipsis; white-space: nowrap }
.score { text-align: end; font-variant-numeric: tabular-nums; white-space: nowrap }
.score strong { font-size: 1.15rem }
small { color: var(--muted-foreground) }

/* The waterline is 1rem above the bottom of a lane. */
.water {
  height: 100%;
  padding-bottom: 1rem;
  display: flex;
  align-items: end;
  background: linear-gradient(to top, transparent 2px, var(--sea) 2px 1rem, transparent 1rem);
}

.wake {
  flex: none;
  width: calc((100% - var(--berth)) * var(--points) / var(--top));
  height: calc(1rem - 2px);
  display: flex;
  translate: 0 100%;
}

.wake span { flex-basis: 0; background: var(--voyage) }
.wake .faded { opacity: 0.45 }

.average {
  position: absolute;
  inset-block: 0;
  left: calc(var(--before) + (100% - var(--before) - var(--after) - var(--berth)) * 100 / var(--top));
  border-left: 1px dashed var(--input);
}

.average span {
  position: absolute;
  right: 0.4rem;
  color: var(--muted-foreground);
  font-size: 0.78rem;
  white-space: nowrap;
}

@media (prefers-reduced-motion: no-preference) {
  .lane { transition: translate 0.45s ease }
  .wake { transition: width 0.3s ease-out }
  .wake span { transition: opacity 0.15s }
  .average { transition: left 0.3s ease-out }
}

/* On a phone, each ship's water goes under her name. */
@media (max-width: 40rem) {
  .race { --lane: 5.1rem; --before: 0rem; --after: 0rem; --berth: 5rem }
  .lane { grid-template: 2.3rem 2.1rem / 1.6rem minmax(0, 1fr) auto }
  .water { grid-area: 2 / 1 / 3 / 4 }
}
