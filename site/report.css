/* The report of a wrong mark, which is the view Report in src/panel.stet. In the wide layout it
   stands in the side panel, like other advice. layouts.css names the layouts. */
.advice.mistake { background: #fadccf; }

/* A small screen places the report in the page's grid, though it's written inside the controls. An
   absolute box can only take an area of a grid that's positioned. */
.page { position: relative; }

/* UPRIGHT and SIDEWAYS: the buttons that ask for the report may be at the very foot of the screen,
   so it goes above the strip, where it covers only words. */
@media (max-width: 52rem), (max-height: 34rem) {
  .report {
    /* Both start buttons, with the strip's padding outside each and a gap inside. */
    --start-buttons-width: 15.5rem;
    position: absolute;
    z-index: 1;
    grid-area: strip / strip / controls;
    inset: -0.4rem 0 0;
    container-type: inline-size;
    pointer-events: none;
  }

  .advice.mistake {
    position: sticky;
    top: 0;
    align-content: center;
    min-height: 2.25rem;
    padding: 0 0.4rem;
    box-shadow: 0 0 0 1px #b5432a;
    font-size: 0.8125rem;
    line-height: 1.2;
    text-align: center;
    pointer-events: auto;
  }

  /* Its words have this margin kept for them, so that nothing moves when they come. */
  .strip { margin-top: 1.5rem; }

  /* Its button hangs between the two start buttons, in place of the strip's heading. */
  .page:has(.mistake) .strip hgroup { visibility: hidden; }

  .mistake button {
    position: absolute;
    top: calc(100% + 0.25rem);
    left: 50cqw;
    translate: -50%;
    width: clamp(5.25rem, 100cqw - var(--start-buttons-width), 10rem);
    padding: 0 0.2rem;
    background: inherit;
    box-shadow: inherit;
    font-size: inherit;
    white-space: normal;
  }

  /* It stays on the screen as the page scrolls, but passes behind the buttons that ask for it. */
  .moves { z-index: 2; }
}

/* SIDEWAYS: there's no room for that margin, so the words lie over the title instead. */
@media (max-height: 34rem) and (min-width: 40rem) {
  .strip { margin-top: 0; }

  .report {
    /* The Fields button, which stays uncovered, with the masthead's padding and a gap. */
    --fields-button-width: 6rem;
    grid-row-start: masthead;
    top: 0;
  }

  .advice.mistake { min-height: 3rem; margin-right: var(--fields-button-width); }
}
