.stage {
  position: relative;
  container-type: inline-size;
}

.stage > svg {
  display: block;
  width: 100%;
  border-radius: 0.75rem;
  touch-action: pan-y;
  user-select: none;
}

.guitar { cursor: grab; }
.hook,
.ring { cursor: ew-resize; }
.is-dragging .guitar { cursor: grabbing; }

/* These make the handles easier to hit than what's drawn of them. */
.grip { fill: transparent; }

.track {
  fill: #0005;
  stroke: #cdb27a77;
  stroke-width: 1.5;
}

.bead { fill: #cdb27a; }
.ring:hover .track { stroke: #ffdf9e; }
.ring:hover .bead,
.hook:hover rect { fill: #ffdf9e; }

.ring text {
  fill: #cdb27a;
  font-size: 13px;
  text-anchor: middle;
}

.knock {
  fill: none;
  stroke: var(--cream);
  stroke-width: 2;
  opacity: 0;
  pointer-events: none;
  animation: knock 0.5s ease-out;
}

@keyframes knock {
  from { opacity: 0.8; scale: 0.3; }
  to { scale: 1.8; }
}

.glow { stop-color: hsl(var(--hue) 90% 55%); }

.wave,
.halo,
.lead,
.rail,
.hook path {
  fill: none;
  stroke-linecap: round;
  stroke-linejoin: round;
}

.wave {
  stroke: hsl(var(--hue) 100% 80%);
  stroke-width: 2.5;
}

.halo {
  stroke: hsl(var(--hue) 100% 62% / 0.25);
  stroke-width: 11;
}

.lead {
  stroke: #8c2f24;
  stroke-width: 3;
}

.rail {
  stroke: #6d665f;
  stroke-width: 5;
}

.hook rect { fill: #cdb27a; }

.hook path {
  stroke: #2a2220;
  stroke-width: 2;
}

.caption {
  position: absolute;
  top: 3.5cqw;
  left: 3.5cqw;
  width: 29cqw;
  pointer-events: none;
}

.caption p {
  margin: 0 0 1.4cqw;
  font-family: var(--font-heading);
  font-size: 2.1cqw;
  line-height: 1.3;
}

.caption button {
  min-height: 2.75rem;
  padding-inline: 1.25rem;
  font-size: 1.05rem;
  pointer-events: auto;
}

.howl b {
  display: block;
  color: hsl(var(--hue) 95% 76%);
  font-size: 8cqw;
  font-weight: 500;
  line-height: 1.05;
}

.howl.is-quiet,
.howl.is-quiet b { color: var(--dim); }

.ruler {
  fill: var(--dim);
  font-size: 14px;
  font-variant-numeric: tabular-nums;
  text-anchor: middle;
}
