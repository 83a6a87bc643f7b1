text { text-anchor: middle; dominant-baseline: central; font-weight: 700 }

.face { fill: #9aa6ff; fill-opacity: 0.07 }
.edges { fill: none; stroke: #a9b1ee; stroke-width: 1.5; opacity: 0.6 }
.edges.near { stroke-width: 2; opacity: 0.85 }

.plane { fill: var(--plane); fill-opacity: 0.6; stroke: #ffdf94; stroke-width: 2.5; stroke-linejoin: round }

.arrow { fill: var(--axis-bright) }
.arrow path { stroke: var(--axis-bright); stroke-width: 3.5 }
.arrow text { font: italic 700 30px var(--font-math) }

.origin circle { fill: white }
.origin text { fill: var(--night); font-size: 16px }

.bead { fill: var(--night); stroke: var(--axis-bright); stroke-width: 2.5 }
.crossing circle { fill: var(--axis-bright); stroke: white; stroke-width: 3 }
.crossing rect { fill: var(--axis-bright) }
.crossing text { fill: var(--night); font-size: 21px }
