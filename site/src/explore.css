.panel h2 { margin-block: 0.4rem 0.6rem; font-size: 2.8rem; line-height: 1.2; text-align: center }
label { margin-top: 0.6rem }

.classics { display: grid; grid-template-columns: repeat(4, minmax(0, 1fr)); gap: 0.4rem; margin-top: 0.5rem }
.classics button { padding-inline: 0; font-size: 1.1rem }

.links { display: flex; flex-wrap: wrap; gap: 0.25rem 1.25rem; padding-inline: 1.15rem; font-size: 0.9rem }
.links a { display: flex; align-items: center; gap: 0.35rem }
