.fields {
  display: grid;
  grid-template-columns: auto repeat(3, minmax(0, 4.75rem)) auto;
  justify-content: center;
  align-items: center;
  gap: 0.1rem 0.5rem;
}

.paren { font: 3.4rem/1 var(--font-math); color: var(--muted-foreground); translate: 0 -0.3rem }

input {
  height: 3.4rem;
  min-width: 0;
  padding: 0;
  border-bottom: 3px solid var(--axis);
  color: var(--axis);
  font: 700 1.9rem var(--font-math);
  text-align: center;
}

input::placeholder { font-style: italic; font-weight: 400; opacity: 0.6 }
button { color: var(--muted-foreground) }
