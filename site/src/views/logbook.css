.logbook,
.panel {
  gap: 2rem;
}

.panel {
  display: grid;
  grid-template-columns: minmax(0, 1fr);
  padding: 0;
}

header {
  align-items: center;
}

h1,
h2,
.pace-tabs {
  margin: 0;
}

h1 {
  font-size: 1.4rem;
}

.back {
  margin-inline-start: auto;
}

.headline {
  font-size: clamp(1.7rem, 3.6vw, 2.7rem);
  line-height: 1.1;
}

.stats {
  display: flex;
  gap: clamp(1rem, 3vw, 2.5rem);
}

.stats div {
  flex: 1 1 auto;
}

.rule {
  display: grid;
  grid-template-columns: repeat(auto-fit, minmax(min(22rem, 100%), 1fr));
  gap: 0.75rem 2.5rem;
}

.rule p {
  margin: 0;
}

@media (max-width: 40rem) {
  .logbook,
  .panel {
    gap: 1.5rem;
  }

  .pace-tabs {
    order: 1;
    width: 100%;
  }

  .pace-tabs :global([role="tab"]) {
    flex: 1;
    flex-direction: column;
    gap: 0;
    height: auto;
    padding-block: 0.3rem;
  }
}
