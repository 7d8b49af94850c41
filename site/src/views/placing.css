.square { fill: transparent; cursor: pointer; outline: none; -webkit-tap-highlight-color: transparent }
.square:focus-visible { stroke: #10222f; stroke-width: 4 }

.proposed { fill: #fffaf066; stroke: #17384d; stroke-width: 2.5; stroke-dasharray: 9 6; pointer-events: none }
.proposed.refused { fill: #d8362a33; stroke: var(--alarm) }
