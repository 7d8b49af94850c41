.plan { display: block; width: 100%; height: 100%; user-select: none; touch-action: pinch-zoom }

.log.held { opacity: 0.2 }

.boat { cursor: pointer; outline: none; -webkit-tap-highlight-color: transparent }
.boat:focus-visible { filter: drop-shadow(0 0 2px #fff) drop-shadow(0 0 3px #10222f) }
