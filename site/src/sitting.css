.cover label { margin-block: 0.75rem }
.notice { margin: 0 0 0.5rem; color: var(--destructive); font-size: 0.93rem }
.buttons { display: flex; gap: 0.5rem }
form .buttons { margin-top: 0.6rem }
form .buttons > :first-child { flex: 1 }
header { display: flex; justify-content: space-between; gap: 0.5rem; margin-bottom: 0.25rem }

.bar { display: flex; flex-wrap: wrap; align-items: center; gap: 0.5rem 1.25rem; margin-bottom: 0.6rem; padding-block: 0.5rem }
.bar .buttons { margin-left: auto }
nav { display: flex; flex-wrap: wrap; gap: 0.35rem }
nav button { width: 2.4rem; padding: 0; border: 1px dashed var(--input); background: none }
nav .answered { border: 1px solid var(--primary-text); background: color-mix(in srgb, var(--primary-text) 18%, transparent); font-weight: 700 }
nav [aria-current] { box-shadow: 0 0 0 2px var(--foreground) }
