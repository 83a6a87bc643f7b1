.share { display: grid; grid-template-columns: minmax(0, 1fr) auto; align-items: end; gap: 0 0.5rem; margin-top: 0.6rem }
input { width: 100%; min-width: 0; text-overflow: ellipsis }
p { grid-column: span 2; margin: 0.2rem 0 0; color: var(--muted-foreground); font-size: 0.85rem }
