.shadow { fill: #2c1d0c; opacity: 0.2 }

.deck { fill: #fff1cf; opacity: 0.56 }
.planks { stroke: #8a6a40; stroke-opacity: 0.25 }
.gunwale { fill: none; stroke: var(--paint); stroke-width: 8; stroke-linejoin: round }
.trim { fill: none; stroke: #fffaf0; stroke-width: 1.2; opacity: 0.8 }
.coil { fill: none; stroke: #6d5230; stroke-width: 2 }
.thwart { fill: var(--paint) }
.mast { fill: #22303a; stroke: var(--paint); stroke-width: 3 }
.name { font: italic 700 17px var(--font-heading); fill: #33240f; text-anchor: middle }
.tight { font-size: 13px }
.number { font: 700 15px var(--font-sans); fill: #fffaf0; text-anchor: middle }

.bark { fill: var(--bark, #6a4222); stroke: #38210e; stroke-width: 1.5 }
.shine { fill: #fff; opacity: 0.16 }
.ridge { stroke: #38210e; stroke-width: 1.6; stroke-dasharray: 34 9 15 12; stroke-linecap: round }
.cut { stroke: #edcb92; stroke-width: 3.5; stroke-linecap: round }
.target { fill: transparent }

.stake { fill: #8c7a62; stroke: #3b3129; stroke-width: 3 }
.post-side { fill: #2f3338; stroke: #16191c; stroke-width: 2 }
.post-top { fill: #f4efe4 }

@media (orientation: portrait) {
  .number { rotate: 90deg }
}
