.step { padding-block: 0.55rem 0.7rem; border-style: dashed; border-color: var(--input); background: none; animation: arrive 0.35s ease-out }
.step.worked { border: 1px solid var(--rule); background: var(--panel) }

header { display: flex; align-items: baseline; justify-content: space-between; gap: 0.5rem }
h3 { margin: 0; font-size: 1.1rem }
p { margin: 0; color: var(--muted-foreground); font-size: 0.87rem; line-height: 1.35 }
.unaided { padding: 1rem; text-align: center }

.by-axis { display: grid; grid-template-columns: repeat(3, minmax(0, 1fr)); gap: 0.4rem; margin-top: 0.4rem }
.axis-b { grid-column: 2 }
.axis-c { grid-column: 3 }

.line, .blank { color: var(--axis); font: 700 1.05rem var(--font-math) }
.line { padding: 0.3rem 0.5rem; border-radius: 0.5rem; background: color-mix(in srgb, var(--axis) 10%, transparent) }
i { margin-right: 0.3rem; font-weight: 400 }

.blank { position: relative; display: flex; align-items: center; gap: 0.1rem }
.blank input { height: 2rem; min-height: 0; min-width: 0; width: 100%; background: var(--panel); color: inherit; font: inherit }
.tick { position: absolute; right: 0.4rem; display: flex }

@media (max-width: 32rem) {
  .worked .by-axis { display: flex; flex-wrap: wrap }
}

@keyframes arrive { from { opacity: 0 } }
