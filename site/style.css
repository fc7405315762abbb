@import "stet/look";

@palette { color: #f0a23c; gray: warm }

:root {
  color-scheme: dark;
  --font-heading: "Iowan Old Style", "Palatino Linotype", Palatino, Georgia, serif;
  --night: #14100f;
  --panel: #1e1917;
  --rule: #372e2a;
  --cream: #f3e6cf;
  --dim: #b0a290;
}

html,
body {
  background: var(--night);
  color: var(--cream);
}

main {
  display: grid;
  gap: 0.75rem;
  max-width: 92rem;
  margin-inline: auto;
  padding: 0 1rem 1rem;
}

/* Otherwise a finger that slid along a button would be taken for a scroll, with nowhere to go. */
button,
summary { touch-action: pan-y pinch-zoom; }

/* The masthead stays in view, so that Silence is always one press away. */
.masthead {
  position: sticky;
  top: 0;
  z-index: 5;
  display: flex;
  align-items: center;
  justify-content: space-between;
  gap: 1rem;
  margin-bottom: -0.75rem;
  padding-block: 0.6rem;
  background: var(--night);

  h1 {
    margin: 0;
    font-size: clamp(1.1rem, 4.6vw, 1.6rem);
    font-style: italic;
    font-weight: 500;
  }
}

.silence {
  flex: none;
  min-height: 2.5rem;
  padding-inline: 1rem;
  border-color: #e2594b;
  background: #b3271b;
  color: white;
  font-weight: 600;

  &:hover { background: #cc3224; }
}

.studio,
.instrument,
.controls {
  display: grid;
  grid-template-columns: minmax(0, 1fr);
  align-items: start;
  gap: 0.75rem;
}

@media (width >= 64rem) {
  .studio { grid-template-columns: minmax(0, 1fr) auto; }
  .controls { grid-template-columns: 18rem; }

  /* The picture's height follows its width, so this keeps the strings on the screen below it. */
  main {
    --picture-width: clamp(42.5rem, (100dvh - var(--other-heights)) * 2.04, 88rem);
    --other-heights: 24rem;
    max-width: calc(var(--picture-width) + 20.75rem);
  }

  main:has(> .alert) { --other-heights: 27.5rem; }
}

@media (width >= 79rem) {
  main { max-width: calc(var(--picture-width) + 35.5rem); }

  .controls {
    --fret-length: 2.6rem;
    grid-template-columns: 14rem 18rem;
  }
}

main > .alert { margin: 0; }
