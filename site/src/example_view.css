.example {
  display: grid;
  grid-template-columns: 1fr 1fr;
  gap: 0.75rem;
  margin-block: 0.4rem;
}

figure { margin: 0; }

.hairpin {
  width: 100%;
  aspect-ratio: 5.2 / 2;
}

figcaption {
  margin: 0.2rem 0 0 20%;
  color: inherit;
  text-align: center;
}

strong { word-spacing: 0.3em; }
