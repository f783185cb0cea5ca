@import "stet/look";
@import "./report.css";

@palette { color: #4d6b23 }

:root {
  --font-heading: "Iowan Old Style", "Palatino Linotype", Palatino, Georgia, "Liberation Serif", serif;
  --radius: 10px;
  --ink: #33261a;
  --parchment: #fbf4e2;
  --parchment-edge: #dfd0ab;
  --way: #6b4a9c;
}

.east_west { --team: #b5432a; }
.north_south { --team: #2a6496; }

.page {
  display: grid;
  grid-template: "panel field" minmax(0, 1fr) "panel strip" auto / 19rem minmax(0, 1fr);
  gap: 0.75rem 1rem;
  height: 100dvh;
  min-height: 34rem;
  padding: 1rem;
  color: var(--ink);
  background: radial-gradient(ellipse at 62% 35%, #bcd27f, #8fb25c 60%, #739a4c);
}

.parchment {
  padding: 1rem;
  border-radius: 16px;
  background: var(--parchment);
  box-shadow: 0 0 0 1px var(--parchment-edge), 0 6px 18px #2c401a40;
}

/* Words that change lie over the longest that they can be, which is there even while it's unseen.
   Otherwise the page would change its length, and move things from under the player's finger. */
:where(.keeps-room) { display: grid; align-items: center; }
:where(.keeps-room) > *, :where(.keeps-room)::before { grid-area: 1 / 1; }
.keeps-room[data-longest]::before { content: attr(data-longest); visibility: hidden; }
.unseen { visibility: hidden; }

:where(button:not(.primary, .ghost, .plain, .segmented > *)) {
  background: #eee2c4;
}

:where(button:not(.primary, .ghost, .plain, .segmented > *):enabled:hover) {
  background: #e4d3a8;
}

h2 {
  font-family: var(--font-heading);
  font-size: 1.35rem;
}

dialog.titled {
  width: min(54rem, 100vw - 1.5rem);
  max-width: none;
  color: var(--ink);
  background: var(--parchment);
}

dialog.titled header {
  display: flex;
  align-items: center;
  justify-content: space-between;
}

@media (max-width: 52rem) {
  .page {
    grid-template: "masthead" auto "field" clamp(18rem, 48dvh, 92vw) "strip" auto "controls" 1fr / minmax(0, 1fr);
    gap: 0.5rem;
    height: auto;
    min-height: 100dvh;
    padding: 0.5rem;
  }

  .parchment { padding: 0.6rem; }
}

/* A short, wide screen has no room below the field, so everything else goes beside it. */
@media (max-height: 34rem) and (min-width: 40rem) {
  .page {
    grid-template:
      "field masthead" auto
      "field strip" auto
      "field controls" minmax(5rem, 1fr)
      / minmax(0, 4fr) minmax(0, 5fr);
    gap: 0.3rem 0.5rem;
    height: 100dvh;
    min-height: 20rem;
    padding: 0.3rem;
  }

  .parchment { padding: 0.3rem 0.6rem; font-size: 0.875rem; }
  .parchment button { min-height: 2.1rem; }
}
