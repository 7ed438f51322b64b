section {
  display: grid;
  grid-template-columns: minmax(0, 1fr);
  gap: 0.6rem;
}

.picture {
  position: relative;
  height: clamp(13rem, min(44dvh, 62vw), 32rem);
  border-radius: 0.8rem;
  overflow: hidden;
}

.tag {
  position: absolute;
  top: 0.6rem;
  margin: 0;
  padding: 0.25rem 0.6rem;
  border-radius: 0.5rem;
  background: var(--paper-over-replay);
  font-size: 0.9rem;
  font-variant-numeric: tabular-nums;
  line-height: 1.3;
}

.tag small {
  display: block;
}

.of-ghost {
  left: 0.6rem;
  color: var(--ghost);
}

.of-rider {
  right: 0.6rem;
  color: var(--rider);
  text-align: right;
}

.transport,
.playing,
.seeking {
  display: flex;
  align-items: center;
  gap: 0.5rem 0.8rem;
}

.transport {
  flex-wrap: wrap;
  font-size: 0.9rem;
}

/* On a phone this takes a line of its own, so that the slider is long enough to use. */
.seeking {
  flex: 1 1 18rem;
}

.seeking input {
  flex: 1;
  min-width: 120px;
}

.play {
  width: 6.2rem;
}
