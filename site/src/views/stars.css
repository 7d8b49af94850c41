.stars { display: inline-flex; gap: 0.15em; color: #5d7181 }
.stars :global(svg) { width: 1em; height: 1em }
.earned { color: var(--gold) }
.earned :global(svg) { fill: currentColor }
