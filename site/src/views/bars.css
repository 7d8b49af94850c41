header, footer { display: flex; align-items: center; gap: 0.5rem 1.25rem; padding: 0.6rem 1.5rem }

h1 { margin: 0; font: italic 700 1.6rem/1.2 var(--font-heading); color: var(--gold) }
p { margin: 0 }

header .icon { flex: none }
.chooser { flex: 0 1 auto; min-width: 0 }
.chooser span { overflow: hidden; text-overflow: ellipsis; white-space: nowrap }

footer { min-height: 4.75rem }
.words { flex: 1 }
[role="status"] { font: 1.25rem/1.25 var(--font-heading) }
.refused { color: #ffab97 }
.advice { margin-top: 0.15rem; font-size: 0.9rem; line-height: 1.3; color: var(--mist) }

.waiting { display: grid; place-content: center; justify-items: center; gap: 1rem }

@media (width < 700px), (height < 480px) {
  header, footer { gap: 0.4rem 0.6rem; padding: 0.4rem 0.75rem }
  [role="status"] { font-size: 1.02rem; line-height: 1.2 }
  .advice { font-size: 0.8rem }
}

@media (width < 700px) {
  h1 { position: absolute; clip-path: inset(50%) }

  /* The words keep one height, so that the beach doesn't jump as they change. */
  footer { flex-direction: column; align-items: stretch }
  .words { flex: none; display: grid; align-content: center; min-height: 4.75rem }
}

@media (height < 480px) {
  footer { min-height: 3.25rem }
}
