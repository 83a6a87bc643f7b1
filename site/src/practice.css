.notice { margin: 0 0 0.5rem; color: var(--destructive); font-size: 0.93rem; text-align: center }
.buttons { display: flex; gap: 0.5rem; margin-top: 0.4rem }
.buttons .primary { flex: 1 }
