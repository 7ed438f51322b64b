.effect {
  display: inline-flex;
  flex-wrap: wrap;
  align-items: center;
  gap: 0.1rem 0.6rem;
  color: var(--muted-foreground);
}

.hurried {
  color: var(--rider);
}

.dawdled {
  color: var(--slow);
}

b {
  min-width: 5em;
  font-variant-numeric: tabular-nums;
  text-align: right;
}

.leaning {
  min-width: 6.8em;
  text-align: left;
}

.gauge {
  position: relative;
  width: 7rem;
  height: 0.7rem;
  border-radius: 2px;
  background: linear-gradient(#8a8272, #8a8272) center / 1px 100% no-repeat, #ece5d3;
}

.gauge span {
  position: absolute;
  inset-block: 0;
  background: currentColor;
}
