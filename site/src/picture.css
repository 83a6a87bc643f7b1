text { text-anchor: middle; dominant-baseline: central; font-weight: 700 }

.face { fill: #9aa6ff; fill-opacity: 0.07 }
.edges { fill: none; stroke: #a9b1ee; stroke-width: 1.5; opacity: 0.6 }
.edges.near { stroke-width: 2; opacity: 0.85 }

.plane { fill: var(--plane); fill-opacity: 0.72; stroke: #ffdf94; stroke-width: 2.5; stroke-linejoin: round }
.sibling { fill: var(--plane); fill-opacity: 0.12; stroke: var(--plane); stroke-opacity: 0.55; animation: arrive 0.8s }
.rival { fill: var(--rival); fill-opacity: 0.2; stroke: var(--rival); stroke-width: 2.5; stroke-dasharray: 8 5; animation: arrive 0.5s }

@keyframes arrive { from { opacity: 0 } }

.arrow { fill: var(--axis-bright) }
.arrow path { stroke: var(--axis-bright); stroke-width: 3.5 }
.arrow text { font: italic 700 30px var(--font-math) }

.origin circle { fill: white }
.origin text { fill: var(--night); font-size: 16px }

.origin > *, .crossing circle { scale: var(--enlarged) }

.bead { r: calc(5.5px * var(--enlarged)); fill: var(--night); stroke: var(--axis-bright); stroke-width: 2.5 }
.crossing circle { fill: var(--axis-bright); stroke: white; stroke-width: 3 }
.crossing rect { fill: var(--axis-bright) }
.crossing text { fill: var(--night); font-size: 21px }
