.slider {
  display: grid;
  grid-template-columns: 1rem minmax(0, 1fr) 2.8rem;
  align-items: center;
  gap: 0.6rem;
  margin-bottom: 0.3rem;
  color: var(--axis);
  font: 1.3rem var(--font-math);
}

input { width: 100%; height: 1.6rem; min-height: 0; --primary: var(--axis); --primary-text: var(--axis) }
b { text-align: right }
