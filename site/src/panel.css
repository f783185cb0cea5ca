.panel {
  grid-area: panel;
  display: flex;
  flex-direction: column;
  gap: 0.75rem;
  min-height: 0;
}

.masthead {
  display: grid;
  grid-template: "title title" "place fields" / 1fr auto;
  align-items: center;
  gap: 0.8rem 0.5rem;
}

.masthead button { grid-area: fields; }
h1, h2, h3, p { margin: 0; }
h2 { grid-area: place; }

h1 {
  grid-area: title;
  color: #3d5a1c;
  font-size: 2.5rem;
  line-height: 0.98;
}

.controls {
  display: grid;
  gap: 0.65rem;
  overflow-y: auto;
}

.segmented {
  display: flex;
  background: #eee2c4;
}

.segmented > button { flex: 1; }

.team[aria-pressed="true"] {
  color: white;
  background: var(--team);
}

/* Its two groups share a row where there's room, which the side panel hasn't. */
.moves {
  display: flex;
  flex-wrap: wrap;
  gap: 0.4rem;
}

.asking, .undoing {
  display: flex;
  flex: auto;
  gap: inherit;
}

.asking { flex-grow: 100; }
.undoing > button { flex: auto; }

.asking > button {
  flex: auto;
  gap: 0.3rem;
  padding-inline: 0.25rem;
  font-size: 0.875rem;
}

/* Without these icons, one row fits across a phone, which keeps the advice in sight. */
@media (max-width: 52rem) {
  .asking :global(svg) { display: none; }
}

.guidance { align-items: start; }

.introduction, .advice {
  display: grid;
  align-content: start;
  gap: 0.6rem;
}

.advice {
  padding: 0.7rem 0.85rem;
  border-radius: var(--radius);
  background: #dff0d2;
}

/* A smaller title leaves the shortest side panel room for the report of a wrong mark. */
@media (max-height: 36rem) {
  h1 { font-size: 2rem; }
}

/* On a narrow screen, the title goes above the field and the controls go below the strip. */
@media (max-width: 52rem) {
  .panel { display: contents; }
  .controls { grid-area: controls; gap: 0.5rem; }
  h1 { font-size: 1.4rem; }
  h2 { font-size: 1rem; }

  .masthead {
    grid-area: masthead;
    grid-template-areas: "title fields" "place fields";
    row-gap: 0.1rem;
  }
}

/* On a short, wide screen they go above and below the strip too, and the controls scroll. */
@media (max-height: 34rem) and (min-width: 40rem) {
  .panel { display: contents; }
  h1 { font-size: 1.1rem; }
  h2 { font-size: 0.95rem; }

  .masthead {
    grid-area: masthead;
    grid-template: "title place fields" / auto 1fr auto;
  }

  .controls { grid-area: controls; gap: 0.3rem; }
  .advice { padding: 0.3rem 0.6rem; }
}

/* On both, the tools and the teams share a row, which keeps a nudge's words in sight. */
@media (max-width: 52rem), (max-height: 34rem) {
  .controls { display: flex; flex-wrap: wrap; align-content: start; }
  .controls > * { flex: 1 1 100%; }
  .controls > .segmented { flex-basis: auto; }
  .segmented > button { flex-basis: auto; gap: 0.2rem; padding-inline: 0.25rem; font-size: 0.8rem; }
}
