.stage {
  position: relative;
  container-type: inline-size;
}

.stage > svg {
  display: block;
  width: 100%;
  border-radius: 0.75rem;
  touch-action: pan-y;
  user-select: none;
}

.guitar { cursor: grab; }
.hook,
.ring { cursor: ew-resize; }
.is-dragging .guitar { cursor: grabbing; }

/* These make the handles easier to hit than what's drawn of them. */
.grip { fill: transparent; }

.track {
  fill: #0005;
  stroke: #cdb27a77;
  stroke-width: 1.5;
}

.bead { fill: #cdb27a; }
.ring:hover .track { stroke: #ffdf9e; }
.ring:hover .bead,
.hook:hover rect { fill: #ffdf9e; }

.ring text {
  fill: #cdb27a;
  font-size: 13px;
  text-anchor: middle;
}

.knock {
  fill: none;
  stroke: var(--cream);
  stroke-width: 2;
  opacity: 0;
  pointer-events: none;
  animation: knock 0.5s ease-out;
}

@keyframes knock {
  from { opacity: 0.8; scale: 0.3; }
  to { scale: 1.8; }
}

.glow { stop-color: oklch(68% 0.17 var(--hue)); }

.wave,
.halo,
.lead,
.rail,
.hook path {
  fill: none;
  stroke-linecap: round;
  stroke-linejoin: round;
}

.wave {
  stroke: oklch(90% 0.1 var(--hue));
  stroke-width: 2.5;
}

.halo {
  stroke: oklch(76% 0.18 var(--hue) / 0.25);
  stroke-width: 11;
}

.lead {
  stroke: #8c2f24;
  stroke-width: 3;
}

.rail {
  stroke: #6d665f;
  stroke-width: 5;
}

.hook rect { fill: #cdb27a; }

.hook path {
  stroke: #2a2220;
  stroke-width: 2;
}

/* On a phone the caption is a strip under the picture, and otherwise it's written on the wall. */
.caption {
  display: flex;
  align-items: center;
  justify-content: space-between;
  gap: 0.75rem;
  min-height: 4rem;
  padding-top: 0.4rem;
}

.caption p {
  margin: 0;
  font-family: var(--font-heading);
  font-size: 1rem;
  line-height: 1.25;
}

.caption button {
  flex: none;
  min-height: 2.75rem;
  padding-inline: 1.1rem;
  font-size: 1.05rem;
}

.howl b {
  margin-right: 0.3rem;
  color: oklch(85% 0.13 var(--hue));
  font-size: 2.4rem;
  font-weight: 500;
  line-height: 1.05;
}

.howl.is-quiet,
.howl.is-quiet b { color: var(--dim); }

@container (width >= 42rem) {
  .caption {
    position: absolute;
    top: 3cqw;
    left: 3.5cqw;
    display: block;
    width: 27cqw;
    padding: 0;
    pointer-events: none;
  }

  .caption p {
    margin-bottom: 1.4cqw;
    font-size: 2.1cqw;
  }

  .caption button { pointer-events: auto; }

  .howl b {
    display: block;
    font-size: 8cqw;
  }
}

.ruler {
  fill: var(--dim);
  font-size: 14px;
  font-variant-numeric: tabular-nums;
  text-anchor: middle;
}

@container (width < 42rem) {
  .stage > svg {
    width: calc(100% + 2rem);
    max-width: none;
    margin-inline: -1rem;
    border-radius: 0;
  }

  .ruler { font-size: 26px; }
  .ring text { font-size: 22px; }
}
