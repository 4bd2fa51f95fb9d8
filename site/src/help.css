.help { width: 48rem; max-width: calc(100vw - 2rem) }
.guide { display: grid; grid-template-columns: auto 1fr; align-items: baseline; gap: 0.5rem 1.25rem; margin: 1rem 0 }
.guide dt { color: var(--yellow); font-weight: 700; white-space: nowrap }
.guide :is(dt, dd) { margin: 0 }
h2 { outline: none }
