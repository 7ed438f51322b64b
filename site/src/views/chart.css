.unit {
  align-self: center;
}

.axis {
  position: relative;
}

.axis small {
  position: absolute;
  right: 0.5rem;
  translate: 0 -50%;
}

.stretches {
  display: grid;
  grid-template-columns: repeat(16, minmax(0, 1fr));
  margin: 0;
  padding: 0;
}

.stretches li {
  display: grid;
  place-items: center;
  height: 1.75rem;
  margin: 0;
  background-color: var(--scenery);
}

/* The first column is the opening lane. */
.stretches li:first-child {
  grid-column: 2;
}

.hill {
  background-image: repeating-linear-gradient(135deg, #fffc 0 3px, #fff4 3px 6px);
}

.swatch.hill {
  background-color: #b5ad9b;
}

.plot {
  height: clamp(8.5rem, 19dvh, 13rem);
  cursor: ew-resize;
  touch-action: pan-y;
  user-select: none;
}

.marker {
  position: absolute;
  width: 0.9rem;
  height: 0.9rem;
  border: 2px solid white;
  border-radius: 50%;
  background: var(--ink);
  box-shadow: 0 1px 3px #0006;
  translate: -50% -50%;
  pointer-events: none;
}

rect {
  fill: var(--scenery);
  opacity: 0.42;
}

.profile {
  fill: #a99f89;
}

line,
polyline {
  stroke: var(--ink);
  stroke-linejoin: round;
  stroke-width: 1.5;
}

.speed {
  --ink: var(--rider);
}

.pace {
  --ink: var(--ghost);
  --dash: dashed;
  stroke-dasharray: 5 4;
}

.pass {
  --ink: #2b2a25;
  stroke-width: 2.5;
}

.key::before {
  width: 1.2rem;
  border-top: 2px var(--dash, solid) var(--ink);
  vertical-align: middle;
}
