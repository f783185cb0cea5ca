h3 small {
  margin-inline-start: 0.4rem;
  font-weight: 400;
}

.fields {
  display: grid;
  grid-template-columns: repeat(auto-fill, minmax(min(7.5rem, 30%), 1fr));
  gap: 0.5rem;
}

.field {
  display: grid;
  align-content: start;
  justify-items: center;
  gap: 0.2rem;
  padding: 0.5rem;
  border-radius: var(--radius);
  background: #c5d991;
  font-size: 0.82rem;
  font-weight: 600;
  text-align: center;
}

.field:hover { background: #d5e5a6; }
.field[aria-current="true"] { box-shadow: inset 0 0 0 3px #4d6b23; }

.half-done {
  padding-inline: 0.5rem;
  border-radius: var(--radius);
  color: var(--ink);
  background: #f0c550;
}

.thumbnail {
  width: 100%;
  aspect-ratio: 1;
}
