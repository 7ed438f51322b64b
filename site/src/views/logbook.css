.logbook,
.panel {
  display: grid;
  grid-template-columns: minmax(0, 1fr);
  gap: 2rem;
}

.logbook {
  max-width: 74rem;
  margin-inline: auto;
  padding: 1.25rem clamp(0.75rem, 3vw, 2rem) 3rem;
}

.panel {
  padding: 0;
}

header {
  display: flex;
  flex-wrap: wrap;
  align-items: center;
  gap: 0.75rem 2rem;
}

h1 {
  margin: 0;
  outline: none;
  font-size: 1.4rem;
}

.pace-tabs,
.alert {
  margin: 0;
}

.back {
  margin-inline-start: auto;
}

h2 {
  margin: 0;
  font-family: var(--font-heading);
  font-size: 1.4rem;
}

.headline {
  font-size: clamp(1.7rem, 3.6vw, 2.7rem);
  line-height: 1.1;
}

.stats {
  display: flex;
  gap: clamp(1rem, 3vw, 2.5rem);
}

.stats div {
  flex: 1 1 auto;
}

.stats dt {
  font-size: clamp(0.8rem, 2.5vw, 1rem);
}

.stats dd {
  font-size: clamp(1.4rem, 3vw, 2.2rem);
}

.rule {
  display: grid;
  grid-template-columns: repeat(auto-fit, minmax(min(22rem, 100%), 1fr));
  gap: 0.75rem 2.5rem;
}

.rule p {
  margin: 0;
}

@media (max-width: 40rem) {
  .logbook,
  .panel {
    gap: 1.5rem;
  }

  .pace-tabs {
    order: 1;
    width: 100%;
  }

  .pace-tabs :global([role="tab"]) {
    flex: 1;
    flex-direction: column;
    gap: 0;
    height: auto;
    padding-block: 0.3rem;
  }
}
