.report { --panel-width: 33rem }
hgroup p { color: var(--quiet); overflow-wrap: anywhere }
h1 { display: flex; align-items: center; justify-content: space-between; font-size: 1.6rem }
.manifest { flex: none }
.manifest :global(tr) { --row-background: var(--panel) }
.manifest :global(thead th) { background: var(--panel) }
.manifest :global(tr:has([aria-pressed="true"])) { --row-background: var(--raised) }
.manifest :global(:is(th, td)) { padding-inline: 0.5rem }
.manifest :global(td) { white-space: normal }
.link { color: var(--yellow); text-align: start }
.letter { color: var(--truck) }
.unknown { color: var(--quiet) }

/* In a narrow panel the headings wrap too, over their arrows, so that no outcome has to be scrolled to. */
@media (max-width: 65rem) {
  .actions { flex-wrap: wrap }
  .report { padding-inline: 1rem }
  .manifest :global(:is(th, td)) { padding-inline: 0.25rem }
  .manifest :global(td:nth-child(2)) { width: 30% }
  .link, .manifest :global(td:nth-child(2)) { overflow-wrap: anywhere }
  .manifest :global(:is(th, th *, td)) { font-size: 0.85rem; white-space: normal }
  .manifest :global(th) { vertical-align: top }
  .manifest :global(th button) { flex-direction: column; gap: 0; height: auto; margin: 0; padding: 0; text-align: start }
}

@media (max-width: 44rem) and (orientation: landscape) {
  .report { padding-inline: 0.75rem }
  .manifest :global(:is(th, td)) { padding-inline: 0.15rem }
  .manifest :global(:is(th, th *, td)) { font-size: 0.75rem }
}
