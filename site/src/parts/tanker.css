.tanker {
  display: block;
  flex: none;
  width: calc(var(--length) * var(--metre, 0.45px));
  height: auto;
  overflow: visible;
}

.paint { fill: var(--owner) }
.submerged { opacity: 0.38 }
.smoke { fill: light-dark(#44525f, #b8c4cf); opacity: 0.2 }
.house { fill: #fff; stroke: #5c6b79; stroke-width: 1 }
.windows { stroke: #28455f; stroke-width: 2; stroke-dasharray: 3 1.5 }
.rigging { fill: none; stroke: light-dark(#5c6b79, #a7b4c0); stroke-width: 1.6 }
