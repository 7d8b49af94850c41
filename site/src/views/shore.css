.lane { fill: #6b4f2a; opacity: 0.09 }
.row-line { stroke: #6b4f2a; stroke-opacity: 0.22; stroke-width: 1.5; stroke-dasharray: 3 5 }
.pebble { fill: #7a6a52; opacity: 0.3 }
.rock { fill: #77756d; stroke: #77756d; stroke-width: 4; stroke-linejoin: round }
.rock-top { fill: #96938a; stroke: #96938a; stroke-width: 3; stroke-linejoin: round }
.starfish { stroke: #cf6f45; stroke-width: 4.5; stroke-linecap: round }
.tuft { fill: none; stroke: #93a15c; stroke-width: 2.5; stroke-linecap: round }
.creel { fill: #c9b283; stroke: #5f7268; stroke-width: 2 }

.weed { fill: none; stroke: #5c6437; stroke-width: 5; opacity: 0.75 }
.fronds { stroke-width: 16; stroke-dasharray: 2 7 3 13 2 4; opacity: 0.6 }
.tide-line { stroke: #fffaf0; stroke-width: 2.5; stroke-dasharray: 10 8 }
.sign rect { fill: #3f4a2a }
.sign text { font: 700 12px var(--font-sans); letter-spacing: 0.1em; fill: #fffaf0; text-anchor: middle }

.green { fill: #7f9860 }
.wall { stroke: #5f5e58; stroke-width: 18 }
.stones { stroke: #9b988d; stroke-width: 13; stroke-dasharray: 24 3 15 3 30 3 19 3 }
.roof { fill: #b5624a }
.slate .roof { fill: #657381 }
.roof-shadow { fill: #10181f; opacity: 0.22 }
.tiles { stroke: #10181f; opacity: 0.14; stroke-width: 1.5 }
.chimney { fill: #3a3632; stroke: #e5dcc8; stroke-width: 3 }

.wash { fill: #cfe6df; opacity: 0.45 }
.shallows { fill: #5fa5a3; stroke: #f2faf6; stroke-width: 6 }
.water { fill: #3c8490; stroke: #a9d6d2; stroke-width: 2.5 }
.deeps { fill: #2a657a; stroke: #6fb0b5; stroke-width: 2 }

@media (prefers-reduced-motion: no-preference) {
  .sea { transition: translate 1.6s cubic-bezier(0.3, 0, 0.2, 1) }
  .sea path { animation: lap 3.4s ease-in-out infinite alternate }
  .sea .wash { animation-delay: -0.6s }
  .sea .water { animation-delay: -2s }
  .sea .deeps { animation-delay: -4.2s }
}

@keyframes lap {
  from { transform: translate(-12px, -14px) }
  to { transform: translate(6px, 14px) }
}
