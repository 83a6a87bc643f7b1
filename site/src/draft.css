.adders { display: grid; grid-template-columns: repeat(auto-fit, minmax(9rem, 1fr)); gap: 0.4rem; margin-block: 0.5rem }
.notice, .muted { margin: 0 0 0.5rem; font-size: 0.93rem }
.notice { color: var(--destructive) }
.drafted { display: flex; flex: 1; align-items: center; justify-content: space-between; gap: 0.5rem }
