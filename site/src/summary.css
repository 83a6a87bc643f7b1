dl.summary { margin: 0; padding-block: 0.35rem }
div { display: grid; grid-template-columns: 2.2fr repeat(3, 1fr); align-items: baseline; padding-block: 0.4rem }
div + div { border-top: 1px solid var(--rule) }
dt { margin: 0; color: var(--muted-foreground); font-size: 0.93rem }
dd { margin: 0; color: var(--axis); font: 700 1.3rem var(--font-math); text-align: center }
