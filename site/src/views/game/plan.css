.plan { display: block; width: 100%; height: 100%; user-select: none; touch-action: pinch-zoom }

.log.held { opacity: 0.2 }

.boat { cursor: pointer; outline: none; -webkit-tap-highlight-color: transparent }
.boat:focus-visible { filter: drop-shadow(0 0 2px #fff) drop-shadow(0 0 3px #10222f) }

@media (prefers-reduced-motion: no-preference) {
  .adrift { transform-box: fill-box; transform-origin: center; animation: toss 2.6s 1s ease-in-out infinite }
}

@keyframes toss {
  25% { rotate: 4deg; translate: -6px 3px }
  75% { rotate: -4deg; translate: 4px -3px }
}
