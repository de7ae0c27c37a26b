@import "stet/look";

@palette { color: #e2b866; gray: warm }

:root {
  --font-sans: "Iowan Old Style", "Palatino Linotype", Palatino, Georgia, "Liberation Serif", serif;
  --font-heading: var(--font-sans);
  --font-size: 17px;
}

.app {
  position: fixed;
  inset: 0;
  display: flex;
  background: #040716;
}

.deck {
  position: relative;
  flex: 1;
  min-width: 0;
  min-height: 0;
}

canvas {
  position: absolute;
  width: 100%;
  height: 100%;
  touch-action: none;
  cursor: grab;
}
