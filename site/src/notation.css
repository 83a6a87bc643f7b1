.miller, .values { font-family: var(--font-math); white-space: nowrap; word-spacing: 0.08em }
.index { position: relative; color: var(--axis); font-weight: 700 }
.minus { font-size: 0 }
.barred::before { content: ""; position: absolute; inset: 0.04em 0.02em auto; border-top: max(2px, 0.065em) solid }
