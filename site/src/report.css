.report { --panel-width: 30rem }
hgroup p { color: var(--quiet); overflow-wrap: anywhere }
h1 { display: flex; align-items: center; justify-content: space-between; font-size: 1.6rem }
.manifest { flex: none }
.manifest :global(tr) { --row-background: var(--panel) }
.manifest :global(thead th) { background: var(--panel) }
.manifest :global(tr:has([aria-pressed="true"])) { --row-background: var(--raised) }
.manifest :global(:is(th, td)) { padding-inline: 0.5rem }
.link { color: var(--yellow); text-align: start }

/* In a narrow panel the words wrap, so that no outcome has to be scrolled to. */
@media (max-width: 65rem) {
  .actions { flex-wrap: wrap }
  .report { padding-inline: 1rem }
  .manifest :global(:is(th, td)) { padding-inline: 0.25rem }
  .link, .manifest :global(td:nth-child(2)) { overflow-wrap: anywhere }
  .manifest :global(:is(th, th *, td)) { font-size: 0.85rem; white-space: normal }
}

@media (max-width: 40rem) and (orientation: landscape) {
  .report { padding-inline: 0.75rem }
  .manifest :global(:is(th, td)) { padding-inline: 0.15rem }
  .manifest :global(:is(th, th *)) { font-size: 0.75rem }
}
