header, footer { display: flex; align-items: center; gap: 0.5rem 2.5rem; padding: 0.6rem 1.25rem }
header { grid-area: top }
footer { grid-area: bottom }

h1 { display: grid; font-size: 1.25rem; line-height: 1.2; white-space: nowrap }
small { color: var(--quiet); font-size: 0.75rem; font-weight: 400; letter-spacing: 0 }

/* A built depot's name can be of any length, so it gets just the room that's left. */
.built { min-width: 0 }
.built span { overflow: hidden; text-overflow: ellipsis }

.controls { display: flex; align-items: center; gap: 0.5rem; margin-left: auto }
.pause { width: 6.5rem }

.paused {
  grid-area: stage;
  place-self: start end;
  z-index: 1;
  display: flex;
  align-items: center;
  gap: 0.5rem;
  margin: 0.6rem 1.25rem;
  padding: 0.4rem 0.5rem 0.4rem 0.9rem;
  border: 2px solid var(--yellow);
  border-radius: 0.7rem;
  background: var(--panel);
}

.watched { font-size: 1.1rem; line-height: 1.35 }

.departures { display: flex; gap: 0.5rem; margin: 0 0 0 auto; padding: 0; list-style: none }

.departures li {
  display: grid;
  grid-template: "letter time" auto "letter count" auto / auto 1fr;
  align-content: center;
  align-items: center;
  gap: 0 0.6rem;
  width: 7.3rem;
  height: 3.2rem;
  margin: 0;
  padding: 0 0.5rem;
  border-radius: 0.5rem;
  background: var(--raised);
  white-space: nowrap;
}

.departures b {
  grid-area: letter;
  justify-self: center;
  display: grid;
  place-items: center;
  width: 2rem;
  height: 2rem;
  border: 2px solid var(--truck);
  border-radius: 50%;
  color: var(--truck);
  font-size: 1.15rem;
}

.departures .docked b { background: var(--truck); color: var(--ink) }
.departures .gone { display: flex; opacity: 0.6 }
.departures div { grid-area: time; display: grid; line-height: 1 }
.departures span { font-size: 1.25rem; font-weight: 700; font-variant-numeric: tabular-nums }
.departures p { grid-area: count; color: var(--truck); font-size: 0.8rem; font-weight: 700; line-height: 1 }
.count-in-brief { display: none; align-items: center; justify-content: center; gap: 0.1rem }
.count-in-brief :global(svg) { width: 0.8rem; height: 0.8rem }

@media (max-width: 56rem), (max-height: 30rem) {
  header, footer { gap: 0.4rem 1rem; padding: 0.35rem 0.75rem }
  h1, .figures dd, .departures span { font-size: 1rem }
  .figures { gap: 0.8rem }
  .watched { font-size: 0.9rem }
  .departures li { grid-template-areas: "letter time" "count time"; width: 6.8rem; height: 2.5rem; gap: 0 0.4rem }
  .departures b { width: 1.25rem; height: 1.25rem; font-size: 0.8rem; line-height: 1 }
  .departures div { line-height: 1.15 }
  .count-in-words { position: absolute; width: 1px; height: 1px; overflow: hidden; clip-path: inset(50%) }
  .count-in-brief { display: flex; padding-block: 0.1rem }

  /* The depot fills a small screen, so the notice takes the place of the title and the figures. */
  .paused { grid-area: top; place-self: start; margin: 0.25rem; padding: 0.15rem 0.3rem 0.15rem 0.5rem; font-size: 0.85rem }
  header:has(+ .paused) :is(h1, .figures) { opacity: 0 }
}

@media (max-width: 42rem) {
  header, footer { flex-wrap: wrap; justify-content: space-between }
  .built { flex: 1 1 0 }
  .controls, .departures { width: 100% }
  .pause { margin-left: auto }

  /* A fixed height keeps the depot from resizing when a sentence wraps. */
  .watched { width: 100%; height: 3lh; align-content: center }
}

@media (max-width: 24rem) {
  .controls { gap: 0.2rem }
  .controls :global(.icon) { width: 2rem; min-width: 0 }
  .segmented button { padding-inline: 0.6rem }
  .pause { width: 5.5rem; padding-inline: 0 }
  .departures { gap: 0.25rem }
  .departures li { flex: 0 1 6.8rem; min-width: 0; gap: 0 0.3rem; padding: 0 0.3rem }
}

/* On a phone that's on its side, the top bar becomes a column, with the clocks at its foot. These
   are the shapes at which that gives every shift a larger depot. */
@media (30rem <= width <= 42rem) and (min-aspect-ratio: 3 / 2),
  (width > 42rem) and (16rem <= height <= 30rem) and (min-aspect-ratio: 15 / 8) {
  :global(.game):has(.controls) {
    grid-template: "stage top" minmax(0, 1fr) "bottom bottom" auto / minmax(0, 1fr) 11.5rem;
  }

  header { flex-flow: column nowrap; align-items: stretch; justify-content: space-between; gap: 0; padding: 0.25rem 0.4rem; overflow-y: auto }
  h1, .built { flex: none; height: 3.7rem; align-content: center }
  .figures { justify-content: space-between; gap: 0 }
  .figures dd { font-size: 0.9rem }
  .controls { flex-wrap: wrap; gap: 0.3rem 0; width: auto; margin: 0 }
  .controls .icon { width: 2rem; min-width: 0 }
  .segmented { flex: 1 }
  .segmented button { flex: 1; padding-inline: 0 }
  .pause { width: 100% }

  /* The notice takes the place of the title alone. */
  .paused { flex-wrap: wrap; justify-self: stretch; gap: 0.15rem 0.3rem; padding: 0.15rem 0.3rem; font-size: 0.75rem }
  .paused p { width: 100% }
  .paused button { flex: 1; height: 1.9rem; min-height: 0 }
  header:has(+ .paused) .figures { opacity: 1 }

  footer { flex-wrap: nowrap; gap: 0.5rem; padding: 0.2rem 0.4rem 0.2rem 0.75rem }
  .watched { flex: 1; height: 3.4rem; align-content: center; font-size: 0.85rem; line-height: 1.2 }
  .departures { gap: 0.15rem; width: 10.7rem }
  .departures li { flex: 1; grid-template: "letter count" auto "time time" auto / auto auto; justify-content: center; gap: 0; height: 3.4rem; padding: 0; text-align: center }
  .departures .gone { flex-direction: column }
  .departures small { font-size: 0.7rem }

  @media (min-height: 19rem) {
    .figures { display: grid; grid-template-columns: 1fr 1fr; gap: 0.2rem }
    .figures dd { font-size: 1rem }
  }
}
