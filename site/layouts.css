/* The page has three layouts: wide, upright and sideways. Each overrides those above it.

   All that differs between them is set here, but for the report of a wrong mark, in report.css. The
   other sheets come after this one, so a rule of theirs wins any tie with it. */

/* WIDE: the panel is at the side, and the strip is below the field. */
.page {
  display: grid;
  grid-template: "panel field" minmax(0, 1fr) "panel strip" auto / 19rem minmax(0, 1fr);
  gap: 0.75rem 1rem;
  height: 100dvh;
  min-height: 34rem;
  padding: 1rem;
}

.parchment { padding: 1rem; }
.pasture { grid-area: field; }

.panel {
  grid-area: panel;
  display: flex;
  flex-direction: column;
  gap: 0.75rem;
  min-height: 0;
}

.masthead {
  display: grid;
  grid-template: "title title" "place fields" / 1fr auto;
  align-items: center;
  gap: 0.8rem 0.5rem;
}

.masthead h1 { grid-area: title; font-size: 2.5rem; }
.masthead h2 { grid-area: place; }
.masthead button { grid-area: fields; }

.controls { display: grid; gap: 0.65rem; }
.segmented > button { flex: 1; }
.advice { padding: 0.7rem 0.85rem; }

.strip { grid-area: strip; gap: 0.4rem; padding-block: 0.75rem; }
.strip header { justify-content: center; gap: clamp(0.5rem, 4vw, 3rem); }

/* The height is fixed, so that the field above doesn't jump when another furrow is selected. */
.strip-canvas { height: clamp(5rem, 15dvh, 8.5rem); }

/* WIDE, at its shortest: a smaller title leaves the panel room for the report of a wrong mark. */
@media (max-height: 36rem) {
  .masthead h1 { font-size: 2rem; }
}

/* UPRIGHT and SIDEWAYS: the panel comes apart, and its masthead and controls join the page's grid. */
@media (max-width: 52rem), (max-height: 34rem) {
  .panel { display: contents; }
  .masthead { grid-area: masthead; }
  .strip { gap: 0.1rem; }

  /* The tools and the teams share a row, which keeps a nudge's words in sight. */
  .controls { grid-area: controls; display: flex; flex-wrap: wrap; align-content: start; }
  .controls > * { flex: 1 1 100%; }
  .controls > .segmented { flex-basis: auto; }
  .segmented > button { flex-basis: auto; gap: 0.2rem; padding-inline: 0.25rem; font-size: 0.8rem; }
}

/* UPRIGHT: a narrow screen has everything in one column, and the page scrolls. */
@media (max-width: 52rem) {
  .page {
    grid-template: "masthead" auto "field" clamp(18rem, 48dvh, 92vw) "strip" auto "controls" 1fr / minmax(0, 1fr);
    gap: 0.5rem;
    height: auto;
    min-height: 100dvh;
    padding: 0.5rem;
  }

  .parchment { padding: 0.6rem; }
  .masthead { grid-template-areas: "title fields" "place fields"; row-gap: 0.1rem; }
  .masthead h1 { font-size: 1.4rem; }
  .masthead h2 { font-size: 1rem; }
  .controls { gap: 0.5rem; }
  .strip { padding-block: 0.4rem; }

  /* Without these icons, one row fits across a phone, which keeps the advice in sight. A sideways
     screen that's this narrow goes without them too. */
  .asking svg { display: none; }
}

/* UPRIGHT, at its narrowest: the strip has no room for its title between the start buttons. */
@media (max-width: 34rem) {
  .strip header { justify-content: space-between; gap: 0.25rem; }
  .strip h3 { display: none; }
  .start { padding-inline: 0.5rem; font-size: 0.85rem; }
  .strip-canvas { height: 5.25rem; }
}

/* SIDEWAYS: a short screen has no room below the field, so all else goes beside it, and the controls
   scroll. One that's too narrow for that stays upright. */
@media (max-height: 34rem) and (min-width: 40rem) {
  .page {
    grid-template:
      "field masthead" auto
      "field strip" auto
      "field controls" minmax(5rem, 1fr)
      / minmax(0, 4fr) minmax(0, 5fr);
    gap: 0.3rem 0.5rem;
    height: 100dvh;
    min-height: 20rem;
    padding: 0.3rem;
  }

  .parchment { padding: 0.3rem 0.6rem; font-size: 0.875rem; }
  .parchment button { min-height: 2.1rem; }

  .masthead { grid-template: "title place fields" / auto 1fr auto; }
  .masthead h1 { font-size: 1.1rem; }
  .masthead h2 { font-size: 0.95rem; }

  .controls { gap: 0.3rem; }
  .advice { padding: 0.3rem 0.6rem; }

  .strip header { justify-content: space-between; gap: 0.25rem; }
  .strip h3 { display: none; }
  .strip hgroup p { line-height: 1.2; }
  .strip-canvas { height: 4.75rem; }
}
