.slider {
  display: grid;
  grid-template-columns: 1rem minmax(0, 1fr) 2.8rem;
  align-items: center;
  gap: 0 0.6rem;
  margin-bottom: 0.3rem;
  color: var(--axis);
  font: 1.3rem var(--font-math);
}

.track { display: flex; margin: 0; cursor: pointer; touch-action: pan-y pinch-zoom; user-select: none }
input { width: 100%; height: 1.6rem; min-height: 0; pointer-events: none }

/* The track has a dot for each of the 14 stops. */
input::-webkit-slider-runnable-track {
  background:
    radial-gradient(circle at 0.5rem 50%, var(--axis) 2px, transparent 2.5px) 0 0 / calc((100% - 1rem) / 13) 100%,
    linear-gradient(var(--input), var(--input)) center / calc(100% - 1rem) 1px no-repeat;
}

input::-webkit-slider-thumb { background: var(--axis); border-color: var(--axis); border-image: none; box-shadow: none }
input::-moz-range-progress { background: none }
input::-moz-range-thumb { background: var(--axis); border-color: var(--axis) }
b { text-align: right }

/* Each label is centered on its dot, and the end dots are 0.5rem in from the ends of the track. */
.scale { grid-column: 2; display: flex; margin: -0.25rem calc(0.5rem - (100% - 1rem) / 26) 0; font: 0.75rem/1 var(--font-math); pointer-events: none }
.mark { flex: 1 1 0; min-width: 0; display: flex; align-items: center; justify-content: center; white-space: nowrap }
.stacked { display: grid; text-align: center }
.bar { border-top: 1px solid; font-size: 0 }

@media (max-width: 32rem) {
  .slider { grid-template-columns: 0.7rem minmax(0, 1fr) 2.4rem; column-gap: 0.25rem }
  .scale { font-size: 0.68rem }
}
