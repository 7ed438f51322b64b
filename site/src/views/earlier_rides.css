.earlier {
  padding: clamp(1rem, 3vw, 1.5rem);
  border-radius: 0.8rem;
  background: #f3ecdb;
}

p {
  max-width: 48rem;
}

dl {
  display: grid;
  grid-template-columns: repeat(auto-fill, minmax(9rem, 1fr));
  gap: 1rem 0.5rem;
  margin: 0;
}

dt {
  color: var(--foreground);
  font-size: 0.9rem;
}

dd {
  margin: 0.2rem 0 0;
  font-family: var(--font-heading);
  font-size: 1.3rem;
  font-weight: bold;
}

@media (min-width: 56rem) {
  dl {
    grid-template-columns: repeat(5, 1fr);
  }
}
