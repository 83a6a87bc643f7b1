.record { display: grid; grid-template-columns: minmax(0, 1fr); gap: 0.9rem; max-width: 52rem; margin: 1rem auto }
header { display: flex; flex-wrap: wrap; align-items: center; justify-content: space-between; gap: 0.5rem }
h2 { margin: 0; font-size: 1.65rem }
h3 { margin: 0.5rem 0 -0.4rem; font-size: 1.2rem }
p { margin: 0; padding-inline: 1.15rem; color: var(--muted-foreground); font-size: 0.93rem }

.questions :global(:is(tr, th, td)) { background: var(--panel) }
.plane { font-size: 1.15rem }
