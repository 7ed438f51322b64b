@import "stet/look";

@palette { color: #2f5d43; gray: warm }

:root {
  --font-heading: "Iowan Old Style", "Palatino Linotype", Georgia, "Liberation Serif", serif;
  --font-size: 1rem;
  --radius: 0.6rem;
  --paper: #fbf6ea;
  --rider: #b8402a;
  --ghost: #5b57a8;
  --slow: #2b659c;
}

body {
  margin: 0;
}

main {
  --background: var(--paper);
  --card: var(--paper);
  --popover: var(--paper);
  min-height: 100dvh;
  background: var(--paper);
}

tr {
  --row-background: var(--paper);
}

th {
  background: var(--paper);
}

/* A canvas is always the backdrop of the element that it's in. */
canvas {
  position: absolute;
  inset: 0;
  width: 100%;
  height: 100%;
}

.scenery-fields { --scenery: #efd27e }
.scenery-sparse_poplars { --scenery: #cbdd9b }
.scenery-close_poplars { --scenery: #8fbc8a }
.scenery-walls { --scenery: #ddb9a0 }
.scenery-fog { --scenery: #cbd4dc }

.scenery-name {
  display: inline-flex;
  align-items: center;
  gap: 0.5em;
  white-space: nowrap;
}

.swatch {
  display: grid;
  place-items: center;
  width: 1.7em;
  height: 1.7em;
  border-radius: 0.35em;
  background: var(--scenery);
}
