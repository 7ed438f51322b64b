@import "stet/look";

@palette { color: #2f5d43; gray: warm }

:root {
  --font-heading: "Iowan Old Style", "Palatino Linotype", Georgia, "Liberation Serif", serif;
  --font-size: 1rem;
  --radius: 0.6rem;
  --paper: #fbf6ea;
  --rider: #b8402a;
}

body {
  margin: 0;
}

main {
  min-height: 100dvh;
  background: var(--paper);
}

/* A canvas is always the backdrop of the element that it's in. */
canvas {
  position: absolute;
  inset: 0;
  width: 100%;
  height: 100%;
}
