/* The slices keep their outline when they're edge on, which fills the gaps between them. */
.edge path {
  stroke-width: 3px;
  stroke-linejoin: round;
  vector-effect: non-scaling-stroke;
}

.strap {
  fill: none;
  stroke-linejoin: round;
}

.coil { fill: #d6c9aa; }
.coil.is-chosen { fill: #2a2220; }

.core { stroke: #d8d4cc; }
.blur { fill: #d8d4cc55; }
.is-muted .core { stroke: #5a4a42; }
.is-feeding .core { stroke: white; }

.is-feeding .blur {
  fill: oklch(76% 0.18 var(--hue) / 0.75);
  stroke: oklch(76% 0.18 var(--hue) / 0.25);
  stroke-width: 4;
}

.capo,
.fingertip {
  stroke: #1a1210;
  stroke-width: 0.7;
}

.capo { fill: #6fc2bb; }
.fingertip { fill: #fff3dc; }

.arm path {
  fill: none;
  stroke: #8d9298;
  stroke-width: 3;
  stroke-linecap: round;
  stroke-linejoin: round;
}

.arm .tip {
  stroke: #fffaf0;
  stroke-width: 5.5;
}
