.worksite {
  grid-area: stage;
  position: relative;
  overflow: hidden;
  background: radial-gradient(ellipse at 45% 45%, #39446b, #1f2542 75%);
}

canvas { position: absolute; inset: 0; width: 100%; height: 100% }

[role="grid"] { position: absolute; display: flex; flex-direction: column; user-select: none }
[role="row"] { display: flex; flex: 1 }
[role="gridcell"] { flex: 1; box-shadow: inset 0 0 0 0.5px #1b203338 }

[aria-invalid="true"] { border-radius: 0.25rem; box-shadow: inset 0 0 0 3px #ff2f45; background: #ff4f5e40 }

/* There can be many of these, and mending one other tile often mends them all. */
.unreached { box-shadow: inset 0 0 0 1px #ff2f45; background: repeating-linear-gradient(135deg, #ff4f5e70 0 2px, #0000 0 7px) }

[role="grid"]:focus-visible { outline: none }
[role="grid"]:focus-visible .current { z-index: 1; border-radius: 0.25rem; outline: 3px solid var(--yellow); box-shadow: 0 0 0 5px var(--ink); outline-offset: 0 }
