@import "stet/look";

@palette { color: #ffcb2e; gray: cool }

:root {
  --font-sans: Helvetica, Arial, sans-serif;
  --ink: #1b2033;
  --panel: #161a2c;
  --raised: #252b47;
  --paper: #fffdf6;
  --quiet: #aab3d0;
  --yellow: #ffcb2e;
  --green: #35e08c;
  --red: #ff7b86;
}

.game {
  display: grid;
  grid-template: "stage" 1fr / 1fr;
  height: 100dvh;
  background: var(--panel);
  color: var(--paper);
}
