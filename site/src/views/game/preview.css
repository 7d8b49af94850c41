.ghost { --ghost: #17384d; pointer-events: none }
.ghost.refused { --ghost: var(--alarm) }

.ghost-hull { fill: #fffaf0; fill-opacity: 0.22; stroke: var(--ghost); stroke-width: 2.5; stroke-dasharray: 9 6 }
.ghost-log { fill: var(--ghost); fill-opacity: 0.2; stroke: var(--ghost); stroke-width: 1.5; stroke-dasharray: 4 4 }
.landing .ghost-log { fill: #a06a35; fill-opacity: 0.7; stroke: #38210e; stroke-dasharray: none }
