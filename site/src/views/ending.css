.ending {
  position: absolute;
  inset: 62% auto auto 24%;
  translate: -50% -50%;
  width: min(22rem, 44%);
  padding: 1.5rem;
  border-radius: 1rem;
  background: color-mix(in srgb, var(--night) 94%, transparent);
  box-shadow: 0 1rem 3rem #0007;
  text-align: center;
}

/* The card keeps to the side of the beach that the boats have left, or never reached. */
.lost { left: 76% }

h2 { margin: 0.2rem 0 0.4rem; font: italic 700 1.9rem/1.15 var(--font-heading) }
p { margin: 0 0 1.1rem; color: var(--mist); text-wrap: balance }
.choices { display: flex; flex-wrap: wrap; justify-content: center; gap: 0.5rem }
.award { font-size: 2rem; line-height: 1 }

@media (prefers-reduced-motion: no-preference) {
  .ending { animation: arrive 0.6s 0.5s backwards }
}

@keyframes arrive {
  from { opacity: 0; scale: 0.92 }
}

@media (orientation: portrait) {
  .ending { inset: 76% auto auto 50%; width: min(22rem, 90%); padding: 1rem }
  .lost { top: 28% }
}
