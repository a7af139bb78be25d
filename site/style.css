@import "stet/look";

@palette { color: #14618f; gray: neutral }

:root {
  --font-heading: "Iowan Old Style", "Palatino Linotype", Palatino, Charter, Georgia, serif;
  --paper: light-dark(#f6f3ec, #0a1118);
  --background: light-dark(#fff, #111a23);
  --sea: light-dark(#dcedf5, #12293b);
  --sea-line: light-dark(#a9cbdd, #2b4d67);
  --navy: #0d2a45;
}

body { background: var(--paper) }

h1 { font-size: 1.9rem }
hgroup p { max-width: none }
h2 { font-family: var(--font-heading); font-size: 1.25rem }

/* Owners are told apart by their hulls, and voyages by the colours of the sea. */
.owner-0 { --owner: light-dark(#c8452b, #f0795e) }
.owner-1 { --owner: light-dark(#23784f, #55c08a) }
.owner-2 { --owner: light-dark(#7b3f98, #bf8fdb) }
.owner-3 { --owner: light-dark(#b9770a, #eeb44a) }
.owner-4 { --owner: light-dark(#be3576, #f083b5) }
.owner-5 { --owner: light-dark(#4b5563, #aab4c2) }
.owner-6 { --owner: light-dark(#6b7a12, #b9cc4e) }
.owner-7 { --owner: light-dark(#7c4a2a, #c99a78) }

.voyage-0 { --voyage: light-dark(#16356b, #4a69c4) }
.voyage-1 { --voyage: light-dark(#2f74d0, #64a6f5) }
.voyage-2 { --voyage: light-dark(#7fbcec, #c0e0fa) }
.voyage-3 { --voyage: light-dark(#0d7f86, #159aa2) }
.voyage-4 { --voyage: light-dark(#4fc7b4, #74e3d0) }
.voyage-5 { --voyage: light-dark(#8f8be0, #aaa6f5) }
.voyage-6 { --voyage: light-dark(#5d7488, #8199ad) }
.voyage-7 { --voyage: light-dark(#c2ad7a, #dbc896) }

/* The frame */

.shell > header {
  background: var(--navy);
  color: var(--foreground);
  padding-inline: max(1rem, min(3vw, 2.5rem), (100% - 84rem) / 2);
}

.shell > header nav { background: var(--navy) }
.shell > header :is(nav a, button):is(:hover, [aria-current]) { background: #ffffff22 }

.tools { --gap: 0.15rem; flex-wrap: nowrap }

.brand {
  font-family: var(--font-heading);
  font-size: 1.15rem;
}

/* On a tablet the bar still has the links, and has no room for these words too. */
@media (40rem < width < 72rem) {
  .brand span, .tools span { position: absolute; clip-path: inset(50%); width: 1px; overflow: hidden }
}

@media (48rem < width < 56rem) { .shell > header nav svg { display: none } }

main.flow { max-width: 84rem; padding-top: 1.25rem }
main.flow > :not(dialog) { margin-block: 0 1rem }

/* What several screens share */

.panel {
  min-width: 0;
  padding: 1.1rem 1.25rem;
  border: 1px solid var(--border);
  border-radius: 0.8rem;
  background: var(--background);
  display: grid;
  grid-template-columns: minmax(0, 1fr);
  gap: 0.75rem;
  align-content: start;
}

.panel > header {
  display: flex;
  flex-wrap: wrap;
  gap: 0.5rem 1rem;
  align-items: center;
  justify-content: space-between;
}

.panel :is(h2, h3, p, hgroup) { margin: 0; max-width: none }

.swatch {
  display: inline-block;
  flex: none;
  width: 0.7em;
  height: 0.7em;
  margin-inline-end: 0.45em;
  border-radius: 50%;
  background: var(--owner);
}

.swatch.square {
  border-radius: 2px;
  background: var(--voyage);
}

.panel .stats { grid-template-columns: repeat(auto-fit, minmax(min(100%, 17rem), 1fr)) }
.panel .stats > div { padding-top: 0; border-top: 0 }
main > header button:not(.primary) { border: 1px solid var(--border); background: var(--background) }
[role="tab"] .swatch { margin: 0 }

.inline-field {
  display: flex;
  gap: 0.5rem;
  align-items: center;
  color: var(--muted-foreground);
  font-weight: 400;
  white-space: nowrap;
}

.inline-field select { width: auto; min-width: 0; max-width: 14rem }

.gain { font-variant-numeric: tabular-nums; font-weight: 600; white-space: nowrap }

.fields {
  display: grid;
  grid-template-columns: repeat(2, minmax(0, 1fr));
  gap: 0.8rem 1rem;
  align-items: start;
}

.form-field { display: grid; grid-template-columns: minmax(0, 1fr); gap: 0.3rem }
.form-field .field-error { margin: 0 }

/* The look marks a bare field, but not the box around a number and its unit, or around a ship's bans. */
:is(.input, .multi-select):has(> [aria-invalid="true"]) { border-color: var(--destructive); outline-color: var(--destructive) }

.buttons { display: inline-flex; gap: 0.3rem; align-items: center }

form footer .remove { margin-inline-end: auto }

/* An owner's arrow takes just the room of a ship's dot, so that their names line up. */
.ledger td > .table-sort { inset-inline-start: 0; margin-inline: 0; padding-inline-start: 0; border: 0; gap: 0 }
.ledger td > .table-sort > svg { width: 1em; margin-inline: -0.15em 0.3em; opacity: 1 }
.ledger td > .table-sort > span + span { margin-inline-start: 0.5em }
