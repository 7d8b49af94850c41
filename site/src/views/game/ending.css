/* Its middle is as near to --x and --y as it can be without leaving the stage. */
.ending {
  --x: 24cqw;
  --y: 62cqh;
  position: absolute;
  inset: 0 auto auto 0;
  translate: clamp(0px, var(--x) - 50%, 100cqw - 100%) clamp(0px, var(--y) - 50%, 100cqh - 100%);
  width: min(22rem, 44%);
  padding: 1.5rem;
  border-radius: 1rem;
  background: color-mix(in srgb, var(--night) 94%, transparent);
  box-shadow: 0 1rem 3rem #0007;
  text-align: center;
}

/* The card keeps to the side of the beach that the boats have left, or never reached. */
.lost { --x: 76cqw }

h2 { margin: 0.2rem 0 0.4rem; font: italic 700 1.9rem/1.15 var(--font-heading) }
p { margin: 0 0 1.1rem; color: var(--mist); text-wrap: balance }
.choices { display: flex; flex-wrap: wrap; justify-content: center; gap: 0.5rem }
.award { font-size: 2rem; line-height: 1 }

@media (prefers-reduced-motion: no-preference) {
  .ending { animation: arrive 0.6s 0.5s backwards }
}

@keyframes arrive {
  from { opacity: 0; scale: 0.92 }
}

@media (orientation: portrait) {
  .ending { --x: 50cqw; --y: 76cqh; width: min(22rem, 90%); padding: 1rem }
  .lost { --y: 28cqh }
}

/* In a low window, the buttons go beside the words. */
@media (height < 540px) and (width >= 480px) {
  .ending {
    --x: 50cqw;
    --y: 100cqh;
    display: grid;
    grid-template-columns: auto 1fr auto;
    align-items: center;
    width: min(38rem, 98%);
    padding: 0.5rem 0.75rem;
    text-align: start;
  }

  .award { grid-area: 1 / 1; margin-inline-end: 0.5rem; font-size: 1.2rem }
  h2 { grid-area: 1 / 2; margin: 0; font-size: 1.35rem }
  p { grid-area: 2 / 1 / 3 / 3; margin: 0; font-size: 0.85rem; line-height: 1.25 }
  .choices { grid-area: 1 / 3 / 3; margin-inline-start: 0.5rem }
}
