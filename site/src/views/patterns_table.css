.tally {
  color: var(--muted-foreground);
}

b {
  font-variant-numeric: tabular-nums;
  white-space: nowrap;
}

.dots {
  display: flex;
  align-items: center;
  gap: 0.4rem;
  padding-block: 0.25rem;
}

small {
  color: var(--muted-foreground);
  font-size: 0.75rem;
}

svg {
  flex: 1;
  width: 0;
  height: 2.4rem;
  border-radius: 0.35rem;
  background: #f1ead8;
  overflow: visible;
}

circle {
  fill: currentColor;
  opacity: 0.55;
}

.crowded circle {
  r: 2px;
  opacity: 0.35;
}

.zero {
  stroke: #b5ad9b;
  stroke-dasharray: 2 3;
}

.mean {
  stroke: currentColor;
  stroke-width: 2;
}

@media (min-width: 48.01rem) {
  .dots {
    width: clamp(10rem, 40vw - 9rem, 24rem);
  }

  .tally {
    display: block;
    font-size: 0.9em;
    line-height: 1.25;
    white-space: normal;
  }
}

/* On a phone, a scenery's card has its mean beside its verdict, and the dots get the whole width. */
@media (max-width: 48rem) {
  .patterns :global(tbody tr) {
    grid-template-columns: auto minmax(0, 1fr);
  }

  .patterns :global(tbody td:is(:nth-child(3), :nth-child(4))) {
    grid-column: auto;
    font-size: 1rem;
  }
}
