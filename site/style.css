@import "stet/look";

@palette { color: #e9b44c; gray: cool }

:root {
  --font-heading: "Iowan Old Style", "Palatino Linotype", Palatino, Georgia, "Liberation Serif", serif;
  --night: #16222c;
  --cream: #fbf3df;
  --gold: #f2bd55;
  --alarm: #d8362a;
}

body { background: var(--night) }

main { display: grid; grid-template-rows: minmax(0, 1fr) auto; height: 100dvh; color: var(--cream) }
.stage { position: relative; min-height: 0 }

/* Each boat has its own paint, in every drawing. */
.paint-0 { --paint: #c4442f }
.paint-1 { --paint: #2a6ba3 }
.paint-2 { --paint: #dd9a12 }
.paint-3 { --paint: #2c8562 }
