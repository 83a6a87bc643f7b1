.stage {
  --enlarged: 1;
  position: relative;
  border-radius: 1.25rem;
  background: radial-gradient(circle at 50% 42%, #2c3175, var(--night) 75%);
  color: #c9cdf5;
  overflow: hidden;
}

/* It stays square, so that the pointer's place scales the same both ways. */
svg {
  display: block;
  width: min(100%, max(20rem, 100dvh - 10.75rem));
  margin-inline: auto;
  border-radius: 1.25rem;
  outline-offset: -4px;
  overflow: visible;
  cursor: grab;
  touch-action: none;
  user-select: none;
}

svg:active { cursor: grabbing }

.caption { position: absolute; inset: 0.85rem auto auto 1rem; max-width: 36%; margin: 0; font-size: 0.85rem; line-height: 1.3; pointer-events: none }

.tools { position: absolute; inset: auto 0 0; pointer-events: none; display: flex; align-items: center; gap: 0.5rem; padding: 0 1rem 0.85rem; font-size: 0.85rem }
.tools span { display: flex; align-items: center; gap: 0.5rem; flex: 1; line-height: 1.2 }
.tools button { background: #ffffff14; border-color: #ffffff30; color: white; white-space: nowrap; pointer-events: auto }
.tools button:hover { background: #ffffff2a }

/* The picture shrinks on a phone, so its handles and labels are drawn larger. */
@media (max-width: 32rem) {
  .stage { --enlarged: 1.35 }
  .caption, .tools, .tools button { font-size: 0.72rem }
  .tools { position: static; margin-top: -1rem; padding: 0 0.6rem 0.6rem }
}
