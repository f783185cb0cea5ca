.strip {
  display: grid;
  container-type: inline-size;
}

header {
  display: flex;
  align-items: center;
}

hgroup { text-align: center; }
hgroup * { margin: 0; }
hgroup p { font-size: 0.85rem; font-variant-numeric: tabular-nums; }
h3 { color: var(--team); }
.strip-canvas { position: relative; }

.start[aria-pressed="true"] {
  color: white;
  background: var(--team);
  border-color: var(--team);
}
