.start {
  position: relative;
  display: grid;
  align-items: center;
  min-height: 100dvh;
  padding: 1rem 4vw;
}

section {
  --gap: 0.9rem;
  position: relative;
  max-width: 26rem;
  padding: 2rem;
  border-radius: 1.1rem;
  background: var(--paper);
  box-shadow: 0 1.5rem 4rem #1c2a1a55;
}

h1 {
  font-size: clamp(1.9rem, 4vw, 2.7rem);
  line-height: 1.02;
}

em {
  color: var(--rider);
}

.paces {
  display: grid;
  grid-template-columns: repeat(3, 1fr);
  gap: 0.5rem;
}

.paces button {
  display: grid;
  gap: 0;
  height: auto;
  padding: 0.5rem;
}

.paces [aria-pressed="true"] {
  border-color: var(--primary);
  background: #e3ebd9;
  box-shadow: inset 0 0 0 1px var(--primary);
}

.ways-on {
  display: grid;
  grid-template-columns: repeat(3, 1fr);
  gap: 0.5rem;
}

.ways-on button {
  min-height: 3rem;
  padding-inline: 0.5rem;
}

.go {
  grid-column: span 2;
  font-size: 1.1rem;
}

kbd {
  color: var(--foreground);
  font-size: 1.1em;
}

.keys {
  font-size: 0.85rem;
}

@media (max-width: 40rem) {
  .start {
    align-items: end;
    justify-content: center;
    padding: clamp(0.5rem, 100dvh - 30rem, 30dvh) 0.75rem 0.75rem;
  }

  canvas {
    height: 55dvh;
    mask-image: linear-gradient(black 80%, transparent);
  }

  section {
    padding: 1.25rem;
  }
}

/* A phone that's held sideways has little height. */
@media (max-height: 30rem) {
  .start {
    padding-block: 0.5rem;
  }

  section {
    --gap: 0.5rem;
    max-width: 24rem;
    padding: 0.75rem 1rem;
    font-size: 0.875rem;
  }

  h1 {
    font-size: 1.5rem;
  }

  .paces button {
    padding: 0.25rem;
  }
}
