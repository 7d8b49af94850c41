.square { fill: transparent; cursor: pointer; outline: none; -webkit-tap-highlight-color: transparent }
.square:focus-visible { stroke: #10222f; stroke-width: 4 }

.proposed { fill: #fffaf066; stroke: #17384d; stroke-width: 2.5; stroke-dasharray: 9 6; pointer-events: none }
.proposed.refused { fill: #d8362a33; stroke: var(--alarm) }

.piece { cursor: pointer; outline: none; -webkit-tap-highlight-color: transparent }
.piece .outline { fill: transparent; stroke: #fffaf0; stroke-width: 2.5 }
.piece:hover .outline, .held .outline { fill: #ffd98a59; stroke: #fffaf0; stroke-width: 4 }
.piece:focus-visible .outline { stroke: #10222f; stroke-width: 4 }
