.draft { grid-row: 1 / -1; display: block; width: 100%; height: 100%; user-select: none; touch-action: pinch-zoom }

.numbers text { font: 700 17px var(--font-sans); fill: #4a3718; text-anchor: middle }

@media (orientation: portrait) {
  .numbers text { rotate: 90deg; font-size: 20px }
}
