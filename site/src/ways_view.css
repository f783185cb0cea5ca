.ways {
  display: flex;
  flex-wrap: wrap;
  align-items: center;
  justify-content: center;
  gap: 0.25rem 0.4rem;
}

.show[aria-pressed="true"] {
  color: white;
  background: var(--way);
}

.telling {
  position: relative;
  flex: 0 0 20em;
  color: var(--way);
  font-weight: 600;
  font-variant-numeric: tabular-nums;
  text-align: center;
}

p { margin: 0; }
.muted { font-weight: 400; }

/* Without room for one row, the caption goes above the buttons. */
@container (max-width: 46rem) {
  .telling { flex-basis: 100%; order: -1; }
  button:not(.icon) { padding-inline: 0.5rem; font-size: 0.85rem; }
}
