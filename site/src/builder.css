.builder {
  grid-area: 1 / 1 / -1 / -1;
  display: grid;
  grid-template: "bar bar" auto "settings tools" auto "settings stage" minmax(0, 1fr) "settings verdict" auto / 22rem minmax(0, 1fr);
  min-height: 0;
}

header { grid-area: bar; display: flex; align-items: center; gap: 0.5rem; padding: 0.6rem 1.25rem }
h1 { flex: 1; overflow: hidden; font-size: 1.25rem; text-overflow: ellipsis; white-space: nowrap }
header .worded { min-width: 6rem }

.settings { grid-area: settings }

.tools { grid-area: tools; display: grid; grid-template-columns: repeat(10, minmax(0, 1fr)); gap: 0.3rem; padding: 0 0.6rem 0.6rem }

.tools button {
  display: grid;
  place-content: center;
  justify-items: center;
  gap: 0.1rem;
  min-height: 0;
  padding: 0.3rem 0;
  border: 2px solid transparent;
  border-radius: 0.5rem;
  background: var(--raised);
  font-size: 0.8rem;
  font-weight: 600;
  line-height: 1.1;
  white-space: nowrap;
}

.tools button:hover { border-color: #ffffff30 }
.tools button[aria-pressed="true"] { border-color: var(--yellow) }
.tools span { display: flex; font-size: 1.25rem }

/* Each tool has the color of the thing that it places. */
.tool-drop span { color: hsl(14 95% 64%) }
.tool-left_post span, .tool-right_post span { color: #22d3c5 }
.tool-scanner span { color: #8fd8ff }
.tool-diverter span { color: var(--yellow) }
.tool-bay span { color: hsl(92 62% 56%) }
.tool-erase span { color: var(--red) }
.tools .turn { background: none; border-color: var(--raised) }

.editable { cursor: crosshair; touch-action: none }

/* A fixed height keeps the floor from moving under the pointer as the faults change. */
.verdict { grid-area: verdict; height: calc(3.5lh + 1rem); padding: 0.5rem 1.25rem; overflow-y: auto }
.verdict ul { margin: 0; padding-left: 1.1em }
.verdict li { margin: 0 }
.verdict li::marker { color: var(--red) }
.refusal { color: var(--yellow); font-weight: 700 }

.toggle { display: none }
.toggle[aria-pressed="true"] { border-color: var(--yellow); color: var(--yellow) }

/* On a small screen the settings take turns with the floor, and the faults stay in view. */
@media (max-width: 64rem), (max-height: 34rem) {
  .builder { grid-template: "bar" auto "stage" minmax(0, 1fr) "verdict" auto "tools" auto / minmax(0, 1fr) }
  .toggle { display: inline-flex }
  .settings { grid-area: stage }
  .builder:not(.setting) > .settings, .setting > :global(.worksite) { display: none }
}

@media (max-width: 48rem), (max-height: 34rem) {
  h1 { display: none }
  header { gap: 0.2rem; padding: 0.25rem }
  header .icon { flex: 1; width: auto; min-width: 0; height: 2.5rem; min-height: 0; padding: 0 }
  header .worded { flex: 0 1 auto; min-width: 0; height: 2.5rem; min-height: 0; padding-inline: 0.4rem; font-size: 0.85rem }

  .tools { grid-template-columns: repeat(5, minmax(0, 1fr)); gap: 0.2rem; padding: 0 0.25rem 0.25rem }
  .tools button { padding: 0.2rem 0; font-size: 0.72rem }
  .verdict { height: calc(2.5lh + 0.3rem); padding: 0.15rem 0.6rem; font-size: 0.85rem; line-height: 1.25 }
}

/* On a phone that's on its side, the controls become a column. */
@media (max-height: 34rem) and (orientation: landscape) {
  .builder {
    grid-template: "stage bar" auto "stage tools" minmax(0, 1fr) "verdict tools" auto / minmax(0, 1fr) 12.5rem;
  }

  header { flex-wrap: wrap }
  header .icon { flex-basis: 22% }
  header .worded { flex-grow: 1 }
  .tools { grid-template-columns: repeat(3, minmax(0, 1fr)); grid-auto-rows: minmax(0, 1fr) }
  .tools .turn { grid-column: 1 / -1 }
}
