.share { display: grid; grid-template-columns: minmax(0, 1fr) auto; align-items: end; gap: 0.3rem 0.5rem; margin-top: 0.6rem }
label { display: contents }
span { grid-column: span 2 }
input { grid-column: 1; width: 100%; min-width: 0; text-overflow: ellipsis }
p { grid-column: span 2; margin: 0; color: var(--muted-foreground); font-size: 0.85rem }
