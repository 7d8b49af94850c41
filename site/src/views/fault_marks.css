.bare-half > rect { fill: var(--alarm); opacity: 0.3 }
.cross { fill: var(--alarm); stroke: #fffaf0; stroke-width: 3; stroke-linecap: round }
