.review {
  display: grid;
  grid-template-columns: minmax(0, 1fr);
  gap: 1.5rem;
  max-width: 74rem;
  margin-inline: auto;
  padding: 1.25rem clamp(0.75rem, 3vw, 2rem) 3rem;
}

header {
  display: flex;
  flex-wrap: wrap;
  align-items: end;
  gap: 0.75rem 2rem;
}

hgroup {
  flex: 1 1 24rem;
}

h1 {
  outline: none;
  font-size: clamp(1.5rem, 2.6vw, 2rem);
  line-height: 1.1;
}

h2 {
  font-family: var(--font-heading);
  font-size: 1.4rem;
}

.stats dt {
  font-size: clamp(0.8rem, 2.5vw, 1rem);
}

.stats dd {
  font-size: clamp(1.4rem, 3vw, 2.2rem);
}

section p {
  max-width: 48rem;
}

.alert {
  margin: 0;
}

@media (max-width: 34rem) {
  header .row {
    display: grid;
    grid-template-columns: 1fr 1fr;
    width: 100%;
  }
}
