.profile { display: block; width: 100%; height: 100%; z-index: 0; touch-action: pinch-zoom; box-shadow: 0 3px var(--night) }

.ground { fill: #bfa273 }
.dry { fill: #e6d2a0 }
.stake { stroke: #2f3338; stroke-width: 9; stroke-linecap: round }
.staff { stroke: #f4efe4; stroke-width: 2.5 }
.pennant { fill: #f4efe4 }

.end-grain { fill: #edcb92; stroke: #523218; stroke-width: 3 }
.rings { fill: none; stroke: #9a6a35; stroke-width: 1.5 }

.side-hull { cursor: pointer }
.beyond { opacity: 0.3; pointer-events: none }
.planking, .burgee { fill: var(--paint) }
.strakes { fill: none; stroke: #000; stroke-opacity: 0.22; stroke-width: 1.5 }
.sheer { fill: none; stroke: #fffaf0; stroke-width: 4; stroke-linecap: round }
.spar, .props { fill: none; stroke: #4d3218; stroke-width: 4; stroke-linecap: round }
.rigging { fill: none; stroke: #2b2620; stroke-opacity: 0.6 }
.sail { fill: #9a4f2e }
.balance-point { fill: #fffaf0 }

.tide { fill: #3c8490; fill-opacity: 0.92; stroke: #f2faf6; stroke-width: 3 }
.tide.surging { translate: 48px -23px }

@media (prefers-reduced-motion: no-preference) {
  .tide { transition: translate 1.6s cubic-bezier(0.3, 0, 0.2, 1) }
}

@media (orientation: portrait) and (height < 780px), (height < 480px) {
  .profile { display: none }
}
