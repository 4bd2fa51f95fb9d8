[role="group"] { display: grid; align-content: start; gap: 1rem; padding: 0.25rem 1.25rem 1rem; overflow-y: auto }

fieldset, .pair { display: grid; grid-template-columns: repeat(3, minmax(0, 1fr)); align-items: end; gap: 0.5rem; margin: 0; padding: 0; border: 0 }
.pair { grid-template-columns: repeat(2, minmax(0, 1fr)) }
fieldset p { grid-column: 1 / -1; color: var(--quiet) }

legend { margin-bottom: 0.3rem; padding: 0; color: var(--yellow); font-weight: 700 }
legend small { margin-left: 0.5em; color: var(--quiet); font-weight: 400 }
label { gap: 0.2rem; margin: 0; font-size: 0.85rem }
input { width: 100%; min-width: 0 }
