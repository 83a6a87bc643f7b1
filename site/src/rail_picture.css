text { text-anchor: middle; dominant-baseline: central }

.rail { fill: var(--axis-bright) }
.rail path { stroke: var(--axis-bright); stroke-width: 2.5 }
.rail .squeezed { stroke-width: 2; stroke-dasharray: 1 5; stroke-linecap: round }
.stop text { font-size: calc(16px * var(--enlarged)); stroke: var(--night); stroke-width: 3; stroke-opacity: 0.7; paint-order: stroke }
.name { font: italic 700 calc(30px * var(--enlarged)) var(--font-math) }

.handle { cursor: move }
.handle > * { scale: var(--enlarged) }
.handle circle { fill: var(--axis-bright); stroke: white; stroke-width: 2.5 }
.handle text { fill: var(--night); font-size: 17px; font-weight: 700 }
.handle .long { font-size: 14px }

.target { r: calc(24px * var(--enlarged)); fill: none; stroke: var(--axis-bright); stroke-width: 2; stroke-dasharray: 5 4 }
