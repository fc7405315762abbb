.whammy {
  display: grid;
  grid-template-columns: auto minmax(0, 1fr) 6.6rem;
  align-items: center;
  column-gap: 0.75rem;
  padding-inline: 0.75rem;
  border: 1px solid var(--rule);
  border-radius: 0.75rem;
  background: var(--panel);
  font-size: 0.85rem;
  user-select: none;
}

.scale {
  position: relative;
  display: flex;
  height: 2.75rem;
  border-radius: 0.4rem;
  background: linear-gradient(#6d665f 0 0) center 0.9rem / 100% 3px no-repeat;
  cursor: ew-resize;
  touch-action: none;
}

small {
  flex: 1;
  min-width: 0;
  padding-top: 1.65rem;
  background: linear-gradient(#6d665f 0 0) center 0.7rem / 1px 0.6rem no-repeat;
  color: var(--dim);
  font-size: 0.65rem;
  text-align: center;
}

.handle {
  position: absolute;
  top: 0.35rem;
  left: calc(var(--across) * 100% - 18px);
  width: 36px;
  height: 1.3rem;
  border-radius: 1rem;
  background: linear-gradient(#2a2220 0 0) center / 2px 60% no-repeat var(--cream);
}

.bend {
  color: var(--dim);
  font-variant-numeric: tabular-nums;
  text-align: end;
  white-space: nowrap;
}

.is-dead .scale {
  opacity: 0.4;
  cursor: not-allowed;
}

/* On a phone the scale has the whole width, under its labels. */
@media (width < 44rem) {
  .whammy {
    grid-template-columns: auto auto;
    padding-top: 0.3rem;
  }

  .scale { grid-area: 2 / 1 / auto / span 2; }
}
