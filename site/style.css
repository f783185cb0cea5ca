@import "stet/look";
@import "./layouts.css";
@import "./report.css";

@palette { color: #4d6b23 }

:root {
  --font-heading: "Iowan Old Style", "Palatino Linotype", Palatino, Georgia, "Liberation Serif", serif;
  --radius: 10px;
  --ink: #33261a;
  --parchment: #fbf4e2;
  --parchment-edge: #dfd0ab;
  --way: #6b4a9c;
}

.east_west { --team: #b5432a; }
.north_south { --team: #2a6496; }

.page {
  color: var(--ink);
  background: radial-gradient(ellipse at 62% 35%, #bcd27f, #8fb25c 60%, #739a4c);
}

.parchment {
  border-radius: 16px;
  background: var(--parchment);
  box-shadow: 0 0 0 1px var(--parchment-edge), 0 6px 18px #2c401a40;
}

/* Words that change lie over the longest that they can be, which is there even while it's unseen.
   Otherwise the page would change its length, and move things from under the player's finger. */
:where(.keeps-room) { display: grid; align-items: center; }
:where(.keeps-room) > *, :where(.keeps-room)::before { grid-area: 1 / 1; }
.keeps-room[data-longest]::before { content: attr(data-longest); visibility: hidden; }
.unseen { visibility: hidden; }

:where(button:not(.primary, .ghost, .plain, .segmented > *)) {
  background: #eee2c4;
}

:where(button:not(.primary, .ghost, .plain, .segmented > *):enabled:hover) {
  background: #e4d3a8;
}

h2 {
  font-family: var(--font-heading);
  font-size: 1.35rem;
}

dialog.titled {
  width: min(54rem, 100vw - 1.5rem);
  max-width: none;
  color: var(--ink);
  background: var(--parchment);
}

dialog.titled header {
  display: flex;
  align-items: center;
  justify-content: space-between;
}
