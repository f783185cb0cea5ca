.pasture {
  grid-area: field;
  display: grid;
  place-content: center;
  container-type: size;
}

/* The view gives the scene's size in plots, and a plot is as large as there's room for. */
.scene {
  --plot: min(100cqw / var(--columns), 100cqh / var(--rows), 5.5rem);
  position: relative;
  width: calc(var(--plot) * var(--columns));
  height: calc(var(--plot) * var(--rows));
  user-select: none;
}

#scenery {
  position: absolute;
  width: 100%;
  height: 100%;
}

.sign {
  position: absolute;
  display: flex;
  align-items: center;
  justify-content: space-evenly;
  gap: 0;
  min-width: 0;
  min-height: 0;
  padding: 0.1em;
  border-radius: 0.35em;
  color: var(--team);
  background: var(--parchment);
  box-shadow: 0 0 0 1px #6b543066, 0 0.14em 0 #6b543099;
  font-size: calc(var(--plot) * var(--number) * 0.88);
  font-weight: 700;
  line-height: 1;
  letter-spacing: -0.06em;
}

.sign.north_south { flex-direction: column; }
