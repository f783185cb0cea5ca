.strip {
  grid-area: strip;
  display: grid;
  gap: 0.4rem;
  padding-block: 0.75rem;
  container-type: inline-size;
}

header {
  display: flex;
  align-items: center;
  justify-content: center;
  gap: clamp(0.5rem, 4vw, 3rem);
}

hgroup { text-align: center; }
hgroup * { margin: 0; }
hgroup p { font-size: 0.85rem; font-variant-numeric: tabular-nums; }
h3 { color: var(--team); }

/* The height is fixed, so that the field above doesn't jump when another furrow is selected. */
.strip-canvas {
  position: relative;
  height: clamp(5rem, 15dvh, 8.5rem);
}

.start[aria-pressed="true"] {
  color: white;
  background: var(--team);
  border-color: var(--team);
}

@media (max-width: 52rem) {
  .strip { gap: 0.1rem; padding-block: 0.4rem; }
}

@media (max-width: 34rem) {
  header { justify-content: space-between; gap: 0.25rem; }
  h3 { display: none; }
  .start { padding-inline: 0.5rem; font-size: 0.85rem; }
  .strip-canvas { height: 5.25rem; }
}

@media (max-height: 34rem) and (min-width: 40rem) {
  .strip { gap: 0.1rem; padding-block: 0.3rem; }
  header { justify-content: space-between; gap: 0.25rem; }
  h3 { display: none; }
  hgroup p { line-height: 1.2; }
  .strip-canvas { height: 4.75rem; }
}
