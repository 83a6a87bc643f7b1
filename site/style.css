@import "stet/look";

@palette { color: #3d44b5; gray: warm }

:root {
  --font-size: 16px;
  --font-math: "Iowan Old Style", Cambria, "Liberation Serif", "Times New Roman", serif;
  --font-heading: var(--font-math);
  --radius: 0.6rem;
  --night: #14163a;
  --plane: #ffbe3d;
  --rival: #dca6ff;
  --paper: light-dark(#f8f5ee, #0d0e1c);
  --panel: light-dark(#fff, #191b30);
  --rule: light-dark(#e4dfd3, #2e3150);
}

html, body { background: var(--paper) }
h2, h3 { font-family: var(--font-heading) }

/* Each axis has one color throughout. The bright one is for a dark background. */
.axis-a { --axis-bright: #ff8f9c; --axis: light-dark(#bd2743, #ff8f9c) }
.axis-b { --axis-bright: #5fe3b3; --axis: light-dark(#087552, #5fe3b3) }
.axis-c { --axis-bright: #7cc2ff; --axis: light-dark(#1560b8, #7cc2ff) }

.page { max-width: 78rem; margin-inline: auto; padding: 0 1.25rem 1.25rem }
.page > header { display: flex; flex-wrap: wrap; align-items: center; gap: 0.25rem 1.5rem; padding-block: 0.75rem }
.page > header h1 { flex: 1; margin: 0; font-size: 1.5rem; white-space: nowrap }
[role=tabpanel] { margin: 0; padding: 0 }

/* The picture, with a column of panels beside it. */
.bench { display: grid; grid-template-columns: minmax(0, 1.3fr) minmax(23rem, 1fr); grid-template-rows: auto 1fr; align-items: start; gap: 0.6rem 1.25rem }
.beside { grid-row: span 2; display: grid; grid-template-columns: minmax(0, 1fr); gap: 0.6rem }

/* A white box. Stet's look has rules of its own for `card`. */
.panel { display: block; padding: 0.9rem 1.15rem; border: 1px solid var(--rule); border-radius: 1rem; background: var(--panel) }
.panel h2 { margin: 0 0 0.6rem; font-size: 1.65rem }
.cover { max-width: 30rem; margin: 2rem auto }
.cover p { margin: 0 0 0.75rem }
.student { white-space: pre-wrap; overflow-wrap: anywhere }
.eyebrow { margin: 0; color: var(--muted-foreground); font-size: 0.75rem; font-weight: 600; letter-spacing: 0.06em; text-transform: uppercase }

/* A row of counts, each above its label. */
dl.tally { display: grid; grid-template-columns: repeat(auto-fit, minmax(6rem, 1fr)); gap: 0.75rem; margin: 0 }
.tally div { display: flex; flex-direction: column-reverse; justify-content: start }
.tally dt { margin: 0; color: var(--muted-foreground); font-size: 0.85rem; line-height: 1.3 }
.tally dd { margin: 0; font: 700 2rem var(--font-math) }

@media (max-width: 52rem) {
  .page { padding-inline: 0.75rem }
  .bench { grid-template-columns: minmax(0, 1fr); gap: 0.6rem }
}

/* Five tabs have to fit a phone. */
@media (max-width: 32rem) {
  [role=tablist] { gap: 0.7rem }
  [role=tab] { font-size: 0.9rem }
}
