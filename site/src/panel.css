h1, h2, h3, p { margin: 0; }

h1 {
  color: #3d5a1c;
  line-height: 0.98;
}

.controls { overflow-y: auto; }

.segmented {
  display: flex;
  background: #eee2c4;
}

.team[aria-pressed="true"] {
  color: white;
  background: var(--team);
}

/* Its two groups share a row where there's room, which the side panel hasn't. */
.moves {
  display: flex;
  flex-wrap: wrap;
  gap: 0.4rem;
}

.asking, .undoing {
  display: flex;
  flex: auto;
  gap: inherit;
}

.asking { flex-grow: 100; }
.undoing > button { flex: auto; }

.asking > button {
  flex: auto;
  gap: 0.3rem;
  padding-inline: 0.25rem;
  font-size: 0.875rem;
}

.guidance { align-items: start; }

.introduction, .advice {
  display: grid;
  align-content: start;
  gap: 0.6rem;
}

.advice {
  border-radius: var(--radius);
  background: #dff0d2;
}
