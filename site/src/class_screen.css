.class { display: grid; grid-template-columns: minmax(0, 1fr); gap: 0.9rem; margin-block: 1rem }
textarea { width: 100%; height: 8rem; margin-top: 0.4rem; field-sizing: fixed; font-size: 0.9rem; white-space: pre }
h2 { margin: 0; font-size: 1.65rem }
h3 { margin: 0 0 -0.4rem; font-size: 1.2rem }
.left-out { margin: 0; color: var(--destructive); font-size: 0.93rem }
dl.got-right { grid-template-columns: repeat(auto-fill, minmax(7.5rem, 1fr)) }

.by-mistake { display: grid; grid-template-columns: repeat(auto-fill, minmax(min(20rem, 100%), 1fr)); gap: 0.75rem 2rem; font-size: 0.93rem }
.by-mistake p { margin: 0.6rem 0 0 }

.students { display: grid; grid-template-columns: minmax(0, 1fr); gap: 0.6rem }
.students :global(:is(tr, th, td)) { background: var(--panel) }
.flag { display: flex; align-items: center; gap: 0.3rem; color: var(--destructive); font-size: 0.8rem }
.flag :global(svg) { flex: none }
