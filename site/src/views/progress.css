.progress {
  --size: 0.8rem;
}

.unit {
  grid-column: 1 / -1;
  margin-bottom: 0.8rem;
}

.axis {
  display: grid;
  align-content: space-between;
  justify-items: end;
  margin: -0.375rem 0.5rem -0.375rem 0;
}

.plot {
  height: clamp(8.5rem, 22dvh, 12rem);
  border-bottom: 1px solid #a99f89;
}

line {
  stroke: #ece5d3;
}

polyline {
  stroke: var(--primary);
  stroke-linejoin: round;
  stroke-width: 1.5;
}

.point,
.key::before {
  box-sizing: border-box;
  border: 2px solid var(--primary);
  border-radius: 50%;
  background: var(--primary);
}

.point {
  position: absolute;
  width: var(--size);
  height: var(--size);
  translate: -50% -50%;
}

.point.repeat,
.key.repeat::before {
  background: var(--plot);
}

.crowded .point {
  --size: 0.35rem;
  border-width: 1px;
}

.crowded polyline {
  stroke-width: 1;
  opacity: 0.3;
}

.key::before {
  width: var(--size);
  height: var(--size);
  vertical-align: -0.1em;
}
