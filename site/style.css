@import "stet/look";

@palette { color: #2f5d43; gray: warm }

:root {
  --font-heading: "Iowan Old Style", "Palatino Linotype", Georgia, "Liberation Serif", serif;
  --font-size: 1rem;
  --radius: 0.6rem;
  --paper: #fbf6ea;
  --paper-over-ride: color-mix(in srgb, var(--paper) 86.67%, transparent);
  --paper-over-replay: color-mix(in srgb, var(--paper) 93.33%, transparent);
  --plot: #fffdf8;
  --rider: #b8402a;
  --ghost: #5b57a8;
  --slow: #2b659c;
}

body {
  margin: 0;
}

main {
  --background: var(--paper);
  --card: var(--paper);
  --popover: var(--paper);
  min-height: 100dvh;
  background: var(--paper);
}

tr {
  --row-background: var(--paper);
}

th {
  background: var(--paper);
}

/* A canvas is always the backdrop of the element that it's in. */
canvas {
  position: absolute;
  inset: 0;
  width: 100%;
  height: 100%;
}

.scenery-fields { --scenery: #efd27e }
.scenery-sparse_poplars { --scenery: #cbdd9b }
.scenery-close_poplars { --scenery: #8fbc8a }
.scenery-walls { --scenery: #ddb9a0 }
.scenery-fog { --scenery: #cbd4dc }

.scenery-name {
  display: inline-flex;
  align-items: center;
  gap: 0.5em;
  white-space: nowrap;
}

.swatch {
  display: grid;
  place-items: center;
  width: 1.7em;
  height: 1.7em;
  border-radius: 0.35em;
  background: var(--scenery);
}

/* A verdict has a color only if it names its scenery. */
.verdict {
  color: var(--muted-foreground);
}

.hurried,
.usually_hurried {
  color: var(--rider);
}

.dawdled,
.usually_dawdled {
  color: var(--slow);
}

/* The review and the logbook are both reports. */
.report {
  display: grid;
  grid-template-columns: minmax(0, 1fr);
  max-width: 74rem;
  margin-inline: auto;
  padding: 1.25rem clamp(0.75rem, 3vw, 2rem) 3rem;
}

.report > header {
  display: flex;
  flex-wrap: wrap;
  gap: 0.75rem 2rem;
}

.report > .alert {
  margin: 0;
}

.report h1 {
  outline: none;
}

/* A view's own class can override this. */
:where(.report) h2 {
  font-family: var(--font-heading);
  font-size: 1.4rem;
}

.stats dt {
  font-size: clamp(0.8rem, 2.5vw, 1rem);
}

.stats dd {
  font-size: clamp(1.4rem, 3vw, 2.2rem);
}

/* A chart has an axis beside its plot, and a caption of keys below that. */
.chart {
  display: grid;
  grid-template-columns: 2rem minmax(0, 1fr);
  margin: 0;
}

.chart small {
  color: var(--muted-foreground);
  font-size: 0.75rem;
  line-height: 1;
}

.chart .plot {
  position: relative;
  background: var(--plot);
}

.chart .plot svg {
  display: block;
  width: 100%;
  height: 100%;
}

.chart .plot :is(line, polyline) {
  fill: none;
  vector-effect: non-scaling-stroke;
}

.chart figcaption {
  grid-column: 2;
  display: flex;
  flex-wrap: wrap;
  align-items: center;
  gap: 0.35rem 0.9rem;
  margin-top: 0.6rem;
  font-size: 0.78rem;
}

.chart .key::before {
  content: "";
  display: inline-block;
  margin-right: 0.4rem;
}

/* On a phone, a table's rows become cards. These have no labels, and place their own cells. */
@media (max-width: 48rem) {
  .bare-cards tbody tr {
    display: grid;
    gap: 0.2rem 0.6rem;
  }

  .bare-cards tbody td {
    display: block;
    padding: 0;
    grid-column: 1 / -1;
  }

  .bare-cards tbody td::before {
    display: none;
  }
}
