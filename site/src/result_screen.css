header { display: flex; align-items: baseline; justify-content: space-between; gap: 1rem }
header h2 { min-width: 0; margin: 0; outline: none }
.score { margin: 0; font: 700 2rem var(--font-math); white-space: nowrap }
.choose { margin: 0.9rem 0 0.4rem; padding-inline: 1.15rem }

.marks { display: grid; grid-template-columns: repeat(auto-fill, minmax(16rem, 1fr)); gap: 0.6rem; margin: 0 0 0.6rem; padding: 0; list-style: none }
li { margin: 0 }
.marks button { display: grid; grid-template-columns: auto 1fr; align-content: start; gap: 0.1rem 0.75rem; width: 100%; height: 100%; padding-block: 0.6rem; text-align: start; white-space: normal }
.marks button[aria-pressed=true] { border-color: var(--primary-text); box-shadow: inset 0 0 0 1px var(--primary-text) }
.task, .outcome { grid-column: span 2 }
.given :global(.miller) { white-space: normal }
.right { color: light-dark(#0b7343, #6be0a4) }
.wrong { color: light-dark(#8b35bd, #dca6ff) }

h3 { margin: 0.2rem 0; font-size: 1.4rem }
