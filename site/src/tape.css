/* On a phone the floor is too small for fingers, so the tape is a row under the picture. */
.tape {
  display: flex;
  gap: 0.4rem;
  height: 2.9rem;
  padding: 0.5rem 0.2rem 0.2rem;
  overflow-x: auto;
}

.mark {
  flex: none;
  justify-content: center;
  width: 2.6rem;
  min-height: 0;
  padding: 0;
  border-radius: 2px;
  background: oklch(75% 0.09 var(--hue));
  color: #1a1210;
  font-size: 0.8rem;
  font-weight: 700;
  text-align: center;
  rotate: -2deg;
  touch-action: manipulation;
}

.mark:nth-child(even) { rotate: 2deg; }

.mark:hover,
.mark[aria-current="true"] { background: oklch(85% 0.13 var(--hue)); }

.mark[aria-current="true"] { box-shadow: 0 0 0 2px #1a1210, 0 0 0 4px var(--cream); }

@container (width >= 42rem) {
  .tape { display: contents; }

  /* The marks take turns between two rows, so that close ones don't overlap. */
  .mark {
    position: absolute;
    bottom: 3.3cqw;
    left: calc(var(--across) * 100% - 1.6cqw);
    width: 3.2cqw;
    height: 2.2cqw;
    font-size: 1.25cqw;
  }

  .mark:nth-child(even) { bottom: 0.7cqw; }
}
