.pasture {
  display: grid;
  place-content: center;
  container-type: size;
}

/* The view gives the scene's size in plots, and a plot is as large as there's room for. */
.scene {
  --plot: min(100cqw / var(--columns), 100cqh / var(--rows), 5.5rem);
  position: relative;
  width: calc(var(--plot) * var(--columns));
  height: calc(var(--plot) * var(--rows));
  user-select: none;
}

.scenery {
  position: absolute;
  width: 100%;
  height: 100%;
}

.sign {
  position: absolute;
  display: flex;
  align-items: center;
  justify-content: space-evenly;
  gap: 0;
  min-width: 0;
  min-height: 0;
  padding: 0.1em;
  border-radius: 0.35em;
  color: var(--team);
  background: var(--parchment);
  box-shadow: 0 0 0 1px #6b543066, 0 0.14em 0 #6b543099;
  font-size: calc(var(--plot) * var(--number) * 0.88);
  font-weight: 700;
  line-height: 1;
  letter-spacing: -0.06em;
}

.sign.north_south { flex-direction: column; }
.sign.crossing, .sign:hover { box-shadow: 0 0 0 0.1em var(--team), 0 0.18em 0 var(--team); }

.sign.matched {
  color: #55683a;
  background: #d9e6b4;
}

.sign[aria-pressed="true"] {
  color: white;
  background: var(--team);
  box-shadow: 0 0 0 0.1em var(--parchment), 0 0.22em 0 #3f2a1b99;
}

/* A badge on the corner says how the furrow stands, for those who can't tell by the color. */
.sign.matched::after, .sign.impossible::after {
  position: absolute;
  top: -0.5em;
  left: -0.5em;
  width: 1.35em;
  border-radius: 50%;
  color: white;
  font-size: 0.6em;
  line-height: 1.35;
  letter-spacing: 0;
  text-align: center;
}

.sign.matched::after { content: "✓"; background: #3f6b1e; }
.sign.impossible::after { content: "!"; background: #c41230; box-shadow: 0 0 0 0.15em white; }
