.effect {
  display: inline-flex;
  flex-wrap: wrap;
  align-items: center;
  gap: 0.1rem 0.6rem;
}

b {
  min-width: 5em;
  font-variant-numeric: tabular-nums;
  text-align: right;
}

.words {
  min-width: 6.8em;
  text-align: left;
}

.gauge {
  position: relative;
  width: 7rem;
  height: 0.7rem;
  border-radius: 2px;
  background: linear-gradient(#8a8272, #8a8272) center / 1px 100% no-repeat, #ece5d3;
}

.gauge span {
  position: absolute;
  inset-block: 0;
  background: currentColor;
}

/* Two columns of effects don't fit on one line each, so the verdict goes under its figure. */
@media (min-width: 48.01rem) {
  .paired {
    display: inline-grid;
    gap: 0 0.7rem;
    padding-block: 0.2rem;
    line-height: 1.35;
  }

  .paired b {
    text-align: left;
  }

  .paired .words {
    min-width: 7.4em;
    font-size: 0.9em;
  }

  .paired .gauge {
    width: clamp(6rem, 10vw, 7rem);
  }
}

@media (min-width: 64rem) {
  .paired {
    grid-template-columns: auto auto;
  }

  .paired .gauge {
    grid-row: span 2;
  }
}
