hgroup { display: grid; gap: 1.1rem }

/* The title is dressed as a shipping label. */
h1 {
  display: flex;
  align-items: center;
  gap: 0.6rem;
  padding: 0.7rem 0.9rem 1.9rem;
  border-radius: 0.4rem;
  background:
    repeating-linear-gradient(90deg, var(--ink) 0 3px, #0000 0 5px, var(--ink) 0 6px, #0000 0 10px,
      var(--ink) 0 15px, #0000 0 17px, var(--ink) 0 19px, #0000 0 24px, var(--ink) 0 25px, #0000 0 27px)
      0.9rem calc(100% - 0.6rem) / calc(100% - 1.8rem) 0.9rem no-repeat,
    var(--paper);
  color: var(--ink);
  font-size: 2rem;
  font-weight: 800;
  letter-spacing: -0.03em;
  rotate: -2deg;
}

h1 span { display: flex; color: #e23a4a }
hgroup p { color: var(--quiet) }

.shifts, .linked, .depots { display: grid; gap: 0.3rem }
h2 { color: var(--quiet); font-size: 0.85rem }
.linked p { font-size: 0.85rem }

.choice {
  display: flex;
  align-items: center;
  gap: 0.7rem;
  padding: 0.55rem 0.8rem;
  border: 2px solid transparent;
  border-radius: 0.5rem;
  background: var(--raised);
}

.choice:hover { border-color: #ffffff30 }
.choice[aria-pressed="true"] { border-color: var(--yellow) }
.choice b { color: var(--yellow) }
.choice span { flex: 1; font-weight: 600; text-align: start; white-space: pre-wrap; overflow-wrap: anywhere }

/* A fixed height keeps the start button still as the briefings change. */
.briefing { min-height: 4lh }

/* The start button stays in reach on a short screen. */
.actions { flex-wrap: wrap; position: sticky; bottom: 0.5rem; box-shadow: 0 0 0 0.5rem var(--panel); background: var(--panel) }
.more { display: flex; gap: 0.5rem; width: 100% }
.more > :global(button) { flex: 1; min-height: 2.4rem }

.starting[open] { display: grid; gap: 0.3rem; width: 24rem }
.starting > * { margin: 0 }

/* What has the focus scrolls clear of the start button. */
.choice, .depots > button { scroll-margin-bottom: 8rem }

/* There's room for little above the start button, and someone who followed a link came for this. */
@media (max-height: 30rem) {
  .linked { order: -1 }
}
