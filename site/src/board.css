.board {
  --columns: 4.4rem minmax(0, 1fr) clamp(15rem, 35%, 18.5rem) 7.6rem;
  padding: 0.5rem 0.75rem;
  border: 1px solid var(--rule);
  border-radius: 0.75rem;
  background: var(--panel);
  user-select: none;
}

ol {
  margin: 0;
  padding: 0;
  list-style: none;
}

.board-head,
.string {
  display: grid;
  grid-template-columns: var(--columns);
  align-items: center;
  column-gap: 0.75rem;
}

.board-head {
  color: var(--dim);
  font-size: 0.75rem;
  font-weight: 600;
}

.board-head small {
  margin-left: 0.4rem;
  font-size: inherit;
  font-weight: 400;
}

/* The hint runs on over the first lamps, since a second line would push the strings down. */
@media (width >= 48rem) {
  .board-head { white-space: nowrap; }
  .lamps-head { text-align: center; }
}

.string {
  --tone: #9b9084;
  height: 2.1rem;
  margin: 0;
}

.string.is-still { --tone: #6f665e; }
.string.is-muted { --tone: #3a322e; }
.string.is-following { --tone: oklch(72% 0.05 var(--hue)); }
.string.is-feeding { --tone: oklch(80% 0.15 var(--hue)); }

.mute {
  height: 1.8rem;
  min-height: 0;
  padding: 0 0.5rem;
  justify-content: space-between;
  font-size: 0.85rem;
}

.mute[aria-pressed="true"] {
  border-color: #8c3a31;
  background: #4a1d18;
  color: #ffb4a9;
}

.wire {
  height: 100%;
  min-height: 0;
  padding: 0;
  opacity: 1;
}

/* A finger strums these, and doesn't scroll. */
.is-live .wire { touch-action: none; }

.wire svg {
  display: block;
  width: 100%;
  height: 1.9rem;
}

.blur,
.core {
  stroke: var(--tone);
  vector-effect: non-scaling-stroke;
}

.blur {
  fill: var(--tone);
  fill-opacity: 0.25;
}

.is-feeding .core { opacity: 0.35; }
.is-muted .core { stroke-dasharray: 3 5; }
.is-muted .blur { display: none; }

.lamps {
  display: flex;
  gap: 0.15rem;
}

.lamp {
  flex: 1;
  border-radius: 0.3rem;
  background: color-mix(in srgb, oklch(48% 0.09 var(--hue)) calc(var(--level) * 100%), #29221f);
  color: var(--dim);
  font-size: 0.68rem;
  line-height: 1.4rem;
  text-align: center;
}

.lamp.is-lit {
  background: oklch(82% 0.14 var(--hue));
  box-shadow: 0 0 calc(var(--level) * 0.9rem) oklch(75% 0.17 var(--hue) / 0.7);
  color: #1a1210;
  font-weight: 700;
}

.is-muted .lamps { opacity: 0.35; }

.activity {
  color: var(--dim);
  font-size: 0.8rem;
  white-space: nowrap;
}

.is-feeding .activity { color: var(--tone); }

@media (width < 48rem) {
  .board { --columns: 4.2rem minmax(0, 1fr) 7.4rem; }
  .board-head > :nth-child(2) { grid-column: span 2; }
  .lamps,
  .lamps-head { display: none; }
  .string { height: 2.6rem; }
  .mute { height: 2.3rem; }
}
