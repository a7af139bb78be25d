ul {
  margin: 0;
  padding: 0;
  display: grid;
  grid-template-columns: repeat(auto-fill, minmax(8rem, 1fr));
  row-gap: 0.75rem;
  list-style: none;
}

li { margin: 0; display: grid; align-content: start; text-align: center; overflow-wrap: anywhere }
svg { width: calc(100% + 1px); max-width: none; margin-bottom: 0.4rem }
rect { shape-rendering: crispEdges }

.water { fill: var(--sea) }
.bed { fill: light-dark(#dcc9a0, #54472f) }
.ice { stroke: light-dark(#a9d8ef, #e3f3fb); stroke-width: 3.5; stroke-dasharray: 7 1 4 1.5 }
.mast { stroke: #7a8896; stroke-width: 0.6 }
.house { fill: #fff; stroke: #5c6b79; stroke-width: 0.4 }
.windows { stroke: #28455f; stroke-width: 1.4; stroke-dasharray: 1.6 0.6 }
.topsides { fill: var(--owner) }
.stem { stroke: #fff; stroke-width: 0.7; stroke-linecap: round; opacity: 0.6 }
.bottom { fill: var(--owner); fill-opacity: 0.45 }
.bulb { fill: var(--owner); opacity: 0.35 }

/* A ship that can't enter is only an outline. */
.barred :is(.topsides, .bottom) {
  fill-opacity: 0.08;
  stroke: var(--owner);
  stroke-width: 0.6;
  stroke-dasharray: 2 1.2;
}

.barred :is(.mast, .house, .windows, .bulb) { opacity: 0.25 }
