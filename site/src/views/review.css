.review {
  gap: 1.5rem;
}

header {
  align-items: end;
}

hgroup {
  flex: 1 1 24rem;
}

h1 {
  font-size: clamp(1.5rem, 2.6vw, 2rem);
  line-height: 1.1;
}

section p {
  max-width: 48rem;
}

@media (max-width: 34rem) {
  header .row {
    display: grid;
    grid-template-columns: 1fr 1fr;
    width: 100%;
  }
}
