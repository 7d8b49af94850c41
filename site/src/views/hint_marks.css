.hint { fill: none; stroke: #ffe14d; stroke-width: 6; pointer-events: none; filter: drop-shadow(0 0 2px #3a2500) }
.hinted-boat { stroke-width: 9 }
.hinted-log + .hinted-log { stroke-dasharray: 14 9 }
.route { stroke-dasharray: 1 13; stroke-linecap: round }

@media (prefers-reduced-motion: no-preference) {
  .hinted-boat, .hinted-log { animation: pulse 0.7s infinite alternate }
  .route { animation: march 0.6s linear infinite }
}

@keyframes pulse {
  to { opacity: 0.35 }
}

@keyframes march {
  to { stroke-dashoffset: -14 }
}
