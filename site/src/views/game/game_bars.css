.countdown { display: flex; align-items: center; gap: 0.9rem; margin-inline-start: auto }
.moves-left { margin: 0; min-width: 6.6rem; white-space: nowrap; color: var(--mist) }
.moves-left strong { font: 700 1.6rem/1 var(--font-sans); color: var(--cream) }
.urgent strong { color: #ffab97 }

.pips { display: flex; gap: 4px }
.pips i { width: 9px; height: 24px; border-radius: 4px; background: #8aa0b0; transition: 0.3s }
.pips .par { background: var(--gold) }
.pips .spent { opacity: 0.22; scale: 1 0.6 }

.advice.standstill { font-weight: 700; color: var(--gold) }
.tools { display: flex; gap: 0.5rem }

@media (width < 1000px) {
  .pips { display: none }
}

@media (width < 700px), (height < 480px) {
  .moves-left { min-width: 0 }
}

@media (width < 700px) {
  .tools button { flex: 1; padding-inline: 0.25rem }
}
