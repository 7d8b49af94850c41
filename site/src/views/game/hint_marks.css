.hint { fill: none; pointer-events: none }

.casing { stroke: var(--night); stroke-width: 14 }
.core { stroke: #fff; stroke-width: 6 }
.arrow { fill: #fff; stroke: var(--night); stroke-width: 5; stroke-linejoin: round }

.hinted-log, .route { stroke: #ffe14d; stroke-width: 6; filter: drop-shadow(0 0 2px #3a2500) }
.hinted-log + .hinted-log { stroke-dasharray: 14 9 }
.route { stroke-dasharray: 1 13; stroke-linecap: round }

@media (prefers-reduced-motion: no-preference) {
  .arrow { animation: nudge 0.7s ease-in-out infinite alternate }
  .hinted-log { animation: pulse 0.7s infinite alternate }
  .route { animation: march 0.6s linear infinite }
}

@keyframes nudge {
  to { translate: 5px 0 }
}

@keyframes pulse {
  to { opacity: 0.35 }
}

@keyframes march {
  to { stroke-dashoffset: -14 }
}
