.plots {
  position: absolute;
  width: 100%;
  height: 100%;
  touch-action: pinch-zoom;
  cursor: pointer;
}
