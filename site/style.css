@import "stet/look";

@palette { color: #ffcb2e; gray: cool }

:root {
  --font-sans: Helvetica, Arial, sans-serif;
  --font-size: 15px;
  --ink: #1b2033;
  --panel: #161a2c;
  --raised: #252b47;
  --paper: #fffdf6;
  --quiet: #aab3d0;
  --yellow: #ffcb2e;
  --green: #35e08c;
  --red: #ff7b86;
}

/* The look's own surfaces take the same night blue. */
.game.dark {
  --background: var(--panel);
  --card: var(--panel);
  --popover: var(--panel);
  --muted: var(--raised);
  --secondary: var(--raised);
  --accent: #323a5e;
  --border: #323a5e;
}

.game {
  display: grid;
  grid-template: "side top" auto "side stage" minmax(0, 1fr) "side bottom" auto / auto minmax(0, 1fr);
  height: 100dvh;
  background: var(--panel);
  color: var(--paper);
}

.game :where(h1, h2, p) { margin: 0 }

.side-panel {
  grid-area: side;
  display: flex;
  flex-direction: column;
  gap: 1.1rem;
  width: min(var(--panel-width, 24rem), 46vw);
  padding: 1.5rem;
  overflow-y: auto;
}

.actions { display: flex; gap: 0.5rem }
.actions button { min-height: 2.75rem }
.actions .primary { flex: 1; font-size: 1rem }
button.primary { border-color: transparent; background: var(--yellow); color: var(--ink); font-weight: 700 }
button.primary:enabled:hover { background: #ffda66 }

.figures { display: flex; gap: 1.75rem; margin: 0; line-height: 1.2; white-space: nowrap }
.figures dt { color: var(--quiet); font-size: 0.75rem; font-weight: 400 }
.figures dd { margin: 0; font-size: 1.25rem; font-weight: 700; font-variant-numeric: tabular-nums }

/* A depot's name can be one long word. */
dialog.confirm { overflow-wrap: anywhere }

.good { color: var(--green) }
.bad { color: var(--red) }

/* These match `color_of` in src/picture/boxes.stet. */
.truck-a { --truck: hsl(203 92% 62%) }
.truck-b { --truck: hsl(92 62% 56%) }
.truck-c { --truck: hsl(266 88% 76%) }

/* On a tall, narrow screen the panel goes below the depot, and the page scrolls. */
@media (max-width: 56rem) and (orientation: portrait) {
  .game:has(.side-panel) {
    grid-template: "top" auto "stage" 62vw "bottom" auto "side" 1fr / minmax(0, 1fr);
    height: auto;
    min-height: 100dvh;
  }

  .game .side-panel { width: auto; padding: 1.25rem 1rem; overflow: visible }
}
