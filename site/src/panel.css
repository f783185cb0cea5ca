.panel {
  grid-area: panel;
  display: flex;
  flex-direction: column;
  gap: 0.75rem;
  padding: 1.25rem;
}

h1, h2, p { margin: 0; }

h1 {
  font-size: 2.1rem;
  line-height: 1;
}

.place {
  display: flex;
  align-items: center;
  justify-content: space-between;
  gap: 0.5rem;
  padding-top: 0.9rem;
  border-top: 1px solid var(--parchment-edge);
}

.segmented {
  display: flex;
  background: #eee2c4;
}

.segmented > button { flex: 1; }

.team[aria-pressed="true"] {
  color: white;
  background: var(--team);
}

.moves {
  display: flex;
  gap: 0.4rem;
}

.hint { flex: 1; }

.guidance, .advice {
  display: grid;
  align-content: start;
  gap: 0.6rem;
}

.advice {
  padding: 0.7rem 0.85rem;
  border-radius: var(--radius);
  background: #dff0d2;
}

.advice.mistake { background: #fadccf; }
