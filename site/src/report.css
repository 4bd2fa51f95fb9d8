.report { --panel-width: 30rem }
hgroup p { color: var(--quiet) }
h1 { display: flex; align-items: center; justify-content: space-between; font-size: 1.6rem }
.manifest { flex: none }
.manifest :global(tr) { --row-background: var(--panel) }
.manifest :global(thead th) { background: var(--panel) }
.manifest :global(tr:has([aria-pressed="true"])) { --row-background: var(--raised) }
.link { color: var(--yellow); text-align: start }
