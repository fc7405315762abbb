/* The strings run down from the nut, with the lowest on the left, as they do in the picture. */
.neck {
  --along: to bottom;
  --across: to right;
  display: grid;
  gap: 0.4rem;
  padding: 0.5rem;
  border: 1px solid var(--rule);
  border-radius: 0.75rem;
  background: var(--panel);
  user-select: none;

  /* The room is redrawn in every frame, and this spares the browser the frets when it is. */
  contain: content;
}

header {
  display: flex;
  align-items: center;
  justify-content: space-between;
  padding-left: 0.35rem;
  font-size: 0.85rem;
}

.fingerboard {
  display: flex;
  flex-direction: row-reverse;
}

.frets,
.capo-frets {
  display: grid;
  flex: 1;
  grid-template: 1.3rem repeat(13, var(--fret-length, 2.25rem)) / minmax(0, 1fr);
}

b {
  place-self: center;
  color: var(--dim);
  font-size: 0.72rem;
  font-weight: 600;
}

.place {
  --wood: #33201a;
  --fret: #9a9288;
  --fret-width: 1px;
  position: relative;
  display: grid;
  place-items: center;
}

.is-inlaid { --wood: #422a20; }
.is-nut { --wood: var(--panel); --fret: #e9dfc8; --fret-width: 4px; }
.is-behind-capo:not(.is-nut) { --wood: #241915; }
.is-under-capo { --wood: #3f6f6c; }

.frets .place {
  --wire: #b9b2a6;
  background:
    linear-gradient(var(--across), #0000 calc(50% - var(--gauge) / 2),
      var(--wire) 0 calc(50% + var(--gauge) / 2), #0000 0),
    linear-gradient(var(--along), var(--wood) calc(100% - var(--fret-width)), var(--fret) 0);
}

.frets .is-behind-capo,
.is-damped .place { --wire: #5a4a42; }

/* The radio button is the whole of its place, and only its focus ring is drawn. */
.place input {
  position: absolute;
  inset: 0;
  width: 100%;
  height: 100%;
  margin: 0;
  border: 0;
  border-radius: 0.3rem;
  outline-offset: -2px;
  background: none;
  box-shadow: none;
  appearance: none;
  cursor: pointer;

  /* Fingers that shift as they make a chord mustn't be taken for a pinch. */
  touch-action: pan-y;

  &::before,
  &::after { content: none; }
}

@media (hover: hover) {
  .place input:hover { background: #fff2; }
}

/* A held fret is a dot, and an open string or a fret that waits behind the capo is a ring. */
:checked + i {
  width: 1.15rem;
  height: 1.15rem;
  border: 2px solid #ffd28f;
  border-radius: 50%;
  background: #ffd28f;
}

:is(.is-nut, .is-behind-capo) :checked + i {
  border-color: var(--dim);
  background: var(--wood);
}

.capo-frets .place {
  color: var(--dim);
  font-size: 0.78rem;
}

.capo-frets .is-under-capo {
  background: var(--wood);
}

.capo-frets :checked + span {
  color: var(--cream);
  font-weight: 700;
}

/* An upright tablet has the width to lay it on its side, under the strings. */
@media (44rem <= width < 64rem) {
  .neck {
    --along: to right;
    --across: to bottom;
    grid-template-columns: minmax(0, 1fr) 5rem;
  }

  header {
    order: 1;
    flex-direction: column;
    justify-content: center;
    gap: 0.4rem;
  }

  header button {
    height: auto;
    padding: 0.5rem;
    white-space: normal;
  }

  .fingerboard { flex-direction: column; }

  .frets,
  .capo-frets { grid-template: 2.1rem / 2.5rem repeat(13, minmax(0, 1fr)); }
}
