.stage {
  grid-area: stage;
  position: relative;
  overflow: hidden;
  background: radial-gradient(ellipse at 45% 45%, #39446b, #1f2542 75%);
}

canvas { position: absolute; inset: 0; width: 100%; height: 100% }

.corner-note { position: absolute; right: 1.25rem; bottom: 1rem; color: var(--quiet) }

/* A transform here would trap its number under the next diverter's button. */
.diverter {
  position: absolute;
  border-radius: 50%;
  cursor: pointer;

  /* A thumb on it is steering, and isn't half of a pinch. */
  touch-action: pan-x pan-y;
}

@media (hover: hover) {
  .diverter:hover { background: #ffcb2e30 }
}

/* The badge looks like the key on a keyboard that flips its diverter. */
.diverter span {
  position: absolute;
  z-index: 1;
  display: flex;
  align-items: center;
  justify-content: center;
  gap: 0.1em;
  border: 0.1em solid var(--ink);
  border-radius: 0.35em;
  box-shadow: 0 0.1em var(--ink);
  background: var(--yellow);
  color: var(--ink);
  font: 800 1em / 1 var(--font-sans);
}

.diverter svg { flex: none; width: 1.1em; height: 1.1em; fill: currentColor }
.diverter:active span { margin-top: 2px; box-shadow: none }

/* It's lifted over the pause notice, which a box can be next to. */
.box-number {
  position: absolute;
  z-index: 2;
  top: 0;
  left: 0;
  display: grid;
  place-content: center;
  border: 0.1em solid var(--paper);
  border-radius: 1em;
  background: var(--ink);
  font-weight: 700;
  line-height: 1;
  white-space: nowrap;
  pointer-events: none;
}

@media (max-width: 56rem), (max-height: 30rem) {
  .corner-note { right: auto; bottom: 0.4rem; left: 1rem; font-size: 0.75rem }
}
