.riding {
  /* The unit in which scene/saddle.stet draws the handlebar. */
  --bar: min(1dvh, 1.25vw);
  position: fixed;
  inset: 0;
  overflow: hidden;
  outline: none;
  touch-action: none;
  user-select: none;
  -webkit-user-select: none;
}

.coaching {
  position: absolute;
  inset: max(12%, 4rem) 1rem auto;
  width: fit-content;
  margin-inline: auto;
  padding: 0.6em 1.1em;
  border-radius: 0.8rem;
  background: var(--paper);
  font: clamp(1.1rem, 2.2vw, 1.6rem) / 1.25 var(--font-heading);
  text-align: center;
}

.coaching.silent {
  opacity: 0;
}

.speedometer {
  position: absolute;
  bottom: calc(8 * var(--bar));
  left: 50%;
  translate: -50%;
  display: grid;
  justify-items: center;
  width: 8.4em;
  padding: 0.5em 0.7em 0.7em;
  border: 0.45em solid #33302e;
  border-radius: 1.3em;
  background: #dde6c9;
  color: #1f2a1c;
  font-size: max(0.8rem, 2.2 * var(--bar));
  line-height: 1;
}

.speedometer b {
  font-size: 2.6em;
  font-variant-numeric: tabular-nums;
}

.speedometer progress {
  width: 100%;
  height: 0.35em;
  margin-top: 0.5em;
}

.pause {
  position: absolute;
  top: 1rem;
  right: 1rem;
  background: var(--paper-over-ride);
}

.hold {
  position: absolute;
  bottom: 1.5rem;
  display: grid;
  place-content: center;
  justify-items: center;
  width: 6rem;
  height: 6rem;
  border-radius: 50%;
  background: var(--paper-over-ride);
  box-shadow: 0 0.3rem 1rem #1c2a1a33;
  font-weight: 600;
  touch-action: none;
}

.braking {
  --held: var(--rider);
  left: 1.5rem;
}

.pedaling {
  --held: var(--primary);
  right: 1.5rem;
}

.hold[aria-pressed="true"] {
  background: var(--held);
  color: white;
}

@media (orientation: portrait) {
  .hold {
    bottom: calc(22 * var(--bar));
  }
}
