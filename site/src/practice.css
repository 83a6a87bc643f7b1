header { display: flex; flex-wrap: wrap; align-items: center; justify-content: space-between; gap: 0.25rem; margin-bottom: 0.25rem }
header button { padding-inline: 0.55rem; font-size: 0.8rem }
.notice { margin: 0 0 0.5rem; color: var(--destructive); font-size: 0.93rem; text-align: center }
.link-note { display: flex; gap: 0.5rem; margin: 0 0 0.75rem; padding: 0.5rem 0.75rem; border-radius: var(--radius); background: color-mix(in srgb, var(--plane) 20%, transparent); font-size: 0.93rem; line-height: 1.4 }
.link-note :global(svg) { flex: none; margin-top: 0.15rem }
.buttons { display: flex; gap: 0.5rem; margin-top: 0.4rem }
.buttons .primary { flex: 1 }

p.news { display: flex; align-items: center; gap: 0.6rem; margin: 0; padding-block: 0.65rem; font-size: 0.93rem }
p.finale { border: 0; background: var(--plane); color: var(--night); font: 700 1.25rem var(--font-math) }
