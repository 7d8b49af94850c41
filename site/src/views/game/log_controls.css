.handle, .destination { outline: none; -webkit-tap-highlight-color: transparent }
.target { fill: transparent }
.outline { fill: none; stroke: #fffaf0; stroke-width: 2.5; pointer-events: none }

.handle { cursor: grab }
.handle .outline { fill: #ffd98a; fill-opacity: 0.2 }
.handle:hover .outline { stroke-width: 4; fill-opacity: 0.35 }
.handle:focus-visible .outline { stroke: #10222f; stroke-width: 4 }
.handle[aria-pressed="true"] .outline { stroke-dasharray: 6 6 }

.destination { cursor: pointer }
.destination .outline { stroke-dasharray: 6 6 }
.ring { fill: #fffaf0; stroke: #22303a; stroke-width: 2.5 }
.plus { stroke: #22303a; stroke-width: 3; stroke-linecap: round }
.destination:is(:hover, :focus-visible) .ring { fill: var(--gold); stroke-width: 4 }

.lifted { --bark: #a06a35; pointer-events: none; filter: drop-shadow(8px 10px 4px #2c1d0c66) }
