.slider {
  display: grid;
  grid-template-columns: auto 1fr;
  gap: 0.25rem;
  font-size: 0.85rem;
}

.slider input {
  grid-column: span 2;
  width: 100%;
  margin: 0;
}

.shown {
  color: var(--dim);
  font-variant-numeric: tabular-nums;
  text-align: end;
}
