.stars, .stars span { display: inline-flex; gap: 0.1em; color: #626c94 }
.stars .earned { color: var(--yellow) }
.earned :global(svg) { fill: currentColor }
