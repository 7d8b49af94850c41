@import "stet/look";

@palette { color: #e9b44c; gray: cool }

:root {
  --font-heading: "Iowan Old Style", "Palatino Linotype", Palatino, Georgia, "Liberation Serif", serif;
  --night: #16222c;
  --cream: #fbf3df;
  --mist: #b4c3cd;
  --gold: #f2bd55;
  --alarm: #d8362a;
}

body { background: var(--night) }

main {
  display: grid;
  grid-template: auto minmax(0, 1fr) auto / minmax(0, 1fr);
  height: 100dvh;
  background: var(--night);
  color: var(--cream);
}

/* The rows are in the ratio of the two drawings' heights, so both get one scale and line up. */
.stage {
  position: relative;
  container-type: size;
  display: grid;
  grid-template: minmax(0, 220fr) minmax(0, 456fr) / 100%;
}

/* Each boat has its own paint, in every drawing. */
.paint-0 { --paint: #c4442f }
.paint-1 { --paint: #2a6ba3 }
.paint-2 { --paint: #dd9a12 }
.paint-3 { --paint: #2c8562 }

button:not(.primary) { background: #243441; border-color: #3b4f5f; color: var(--cream) }
button:not(.primary, :disabled):hover { background: #31475a }
button.primary { background: var(--gold); color: #241a06 }

/* A button that's held reaches further, so a click that slips 12px off its edge still counts.
   The rest makes up for its border and its shrinking, and containment keeps it from scrolling. */
button:active { position: relative; z-index: 1; contain: layout }
button:active::before { content: ""; position: absolute; inset: calc(-14px - 1%) }

/* Only a dialog scrolls, so elsewhere a finger that slides on a button is still pressing it. */
button:not(dialog *) { touch-action: pinch-zoom }

dialog { background: var(--night); color: var(--cream) }
dialog header { display: flex; align-items: center; gap: 1rem }
dialog h2 { margin: 0; font: italic 700 1.6rem/1.2 var(--font-heading) }

/* Toasts go under the top bar, where they cover no button. */
.toasts { --toasts-inset: 3.75rem 1rem auto auto }

@media (orientation: portrait) {
  .stage { display: flex; flex-direction: column; min-height: 0 }
  .stage .profile { flex: none; height: auto }
  .stage .plan { flex: 1 1 0; min-height: 0 }
}

/* A phone on its side has no room for the side view. */
@media (height < 480px) {
  .stage { grid-template-rows: minmax(0, 1fr) }
}
