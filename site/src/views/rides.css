.rides {
  outline: none;
}

.road {
  padding-top: 0.3rem;
}

.badge {
  margin-inline-start: 0.25rem;
}

.date {
  display: block;
  padding-bottom: 0.3rem;
  color: var(--muted-foreground);
  font-weight: normal;
}

.story {
  white-space: normal;
}

.actions {
  display: flex;
  justify-content: end;
  gap: 0.25rem;
}

/* On a phone, a ride's card has its figure beside its road. */
@media (max-width: 48rem) {
  .rides :global(tbody tr) {
    grid-template-columns: minmax(0, 1fr) auto;
  }

  .rides :global(tbody td) {
    position: static;
    margin: 0;
  }

  .rides :global(tbody td:nth-child(1)) {
    grid-area: 1 / 1;
  }

  .rides :global(tbody td:nth-child(2)) {
    grid-row: 2;
  }

  .rides :global(tbody td:nth-child(3)) {
    grid-area: 1 / 2;
    font-size: 1rem;
  }

  .rides :global(tbody td:nth-child(4)) {
    grid-row: 3;
    margin-top: 0.3rem;
  }

  .pages {
    gap: 0;
  }

  .road,
  .date {
    padding: 0;
  }

  .actions button {
    flex: 1;
    min-height: 2.5rem;
  }
}
