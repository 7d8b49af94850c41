.weather { position: absolute; inset: 0; overflow: hidden; pointer-events: none; background: #16263a38 }

/* It overhangs by as far as it falls in one loop, which is a whole number of tiles. */
svg { position: absolute; inset: -480px 0 0 -240px; width: calc(100% + 240px); height: calc(100% + 480px); max-width: none }
path { stroke: #e8f3fa; stroke-opacity: 0.65; stroke-width: 1.4; stroke-linecap: round }

@media (prefers-reduced-motion: no-preference) {
  .weather { transition: opacity 1.2s }
  svg { animation: fall 0.8s linear infinite }
}

@keyframes fall {
  to { translate: 240px 480px }
}
