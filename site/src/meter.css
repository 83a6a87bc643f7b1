ul.meter { display: grid; grid-template-columns: repeat(auto-fit, minmax(6rem, 1fr)); gap: 0.75rem; margin: 0; padding: 0; list-style: none }
li { display: grid; align-content: start; margin: 0; font-size: 0.85rem; line-height: 1.3 }
small { font-size: 0.8rem; color: var(--muted-foreground) }
.only-naming { margin: 0.6rem 0 0; font-size: 0.85rem }

.pips { display: flex; gap: 3px; margin-bottom: 0.35rem }
.pips span { flex: 1; height: 0.45rem; border-radius: 1rem; background: var(--rule); transition: background 0.5s }
.pips .filled { background: var(--primary-text) }
.mastered .filled { background: light-dark(#e29a09, var(--plane)) }
