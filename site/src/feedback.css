.feedback {
  --tone: var(--primary-text);
  display: grid;
  gap: 0.3rem;
  margin-bottom: 0.75rem;
  padding: 0.65rem 0.9rem;
  border-radius: var(--radius);
  background: color-mix(in srgb, var(--tone) 10%, transparent);
}

.right { --tone: light-dark(#0b7343, #6be0a4) }
.wrong { --tone: light-dark(#8b35bd, #dca6ff) }

h3 { display: flex; flex-wrap: wrap; align-items: center; gap: 0.45rem; margin: 0; color: var(--tone); font-size: 1.3rem }
p { margin: 0; font-size: 0.93rem; line-height: 1.4 }
