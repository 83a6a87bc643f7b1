.record { display: grid; grid-template-columns: minmax(0, 1fr); gap: 0.9rem; max-width: 52rem; margin: 1rem auto }
header { display: flex; flex-wrap: wrap; align-items: center; justify-content: space-between; gap: 0.5rem }
h2 { margin: 0; font-size: 1.65rem }
h3 { margin: 0.5rem 0 -0.4rem; font-size: 1.2rem }
p { margin: 0; padding-inline: 1.15rem; color: var(--muted-foreground); font-size: 0.93rem }

dl.tally { display: grid; grid-template-columns: repeat(auto-fit, minmax(6rem, 1fr)); gap: 0.75rem; margin: 0 }
.tally div { display: flex; flex-direction: column-reverse; justify-content: start }
dt { margin: 0; color: var(--muted-foreground); font-size: 0.85rem; line-height: 1.3 }
dd { margin: 0; font: 700 2rem var(--font-math) }
.questions :global(:is(tr, th, td)) { background: var(--sheet) }
.plane { font-size: 1.15rem }
