.progress {
  --size: 0.8rem;
  display: grid;
  grid-template-columns: 2rem minmax(0, 1fr);
  margin: 0;
}

small {
  color: var(--muted-foreground);
  font-size: 0.75rem;
  line-height: 1;
}

.unit {
  grid-column: 1 / -1;
  margin-bottom: 0.8rem;
}

.axis {
  display: grid;
  align-content: space-between;
  justify-items: end;
  margin: -0.375rem 0.5rem -0.375rem 0;
}

.plot {
  position: relative;
  height: clamp(8.5rem, 22dvh, 12rem);
  border-bottom: 1px solid #a99f89;
  background: #fffdf8;
}

svg {
  display: block;
  width: 100%;
  height: 100%;
}

line,
polyline {
  fill: none;
  stroke: #ece5d3;
  vector-effect: non-scaling-stroke;
}

polyline {
  stroke: var(--primary);
  stroke-linejoin: round;
  stroke-width: 1.5;
}

.point,
.key::before {
  box-sizing: border-box;
  border: 2px solid var(--primary);
  border-radius: 50%;
  background: var(--primary);
}

.point {
  position: absolute;
  width: var(--size);
  height: var(--size);
  translate: -50% -50%;
}

.point.repeat,
.key.repeat::before {
  background: #fffdf8;
}

.crowded .point {
  --size: 0.35rem;
  border-width: 1px;
}

.crowded polyline {
  stroke-width: 1;
  opacity: 0.3;
}

figcaption {
  grid-column: 2;
  display: flex;
  flex-wrap: wrap;
  align-items: center;
  gap: 0.35rem 0.9rem;
  margin-top: 0.6rem;
  font-size: 0.78rem;
}

.key::before {
  content: "";
  display: inline-block;
  width: var(--size);
  height: var(--size);
  margin-right: 0.4rem;
  vertical-align: -0.1em;
}
