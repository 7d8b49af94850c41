header, footer { display: flex; align-items: center; gap: 0.5rem 1.25rem; padding: 0.6rem 1.5rem }

h1 { margin: 0; font: italic 700 1.6rem/1.2 var(--font-heading); color: var(--gold) }
p { margin: 0 }

.countdown { display: flex; align-items: center; gap: 0.9rem; margin-inline-start: auto }
.moves-left { min-width: 6.6rem; white-space: nowrap; color: var(--mist) }
.moves-left strong { font: 700 1.6rem/1 var(--font-sans); color: var(--cream) }
.urgent strong { color: #ffab97 }

.pips { display: flex; gap: 4px }
.pips i { width: 9px; height: 24px; border-radius: 4px; background: #8aa0b0; transition: 0.3s }
.pips .par { background: var(--gold) }
.pips .spent { opacity: 0.22; scale: 1 0.6 }

footer { min-height: 4.75rem }
.words { flex: 1 }
[role="status"] { font: 1.25rem/1.25 var(--font-heading) }
.refused { color: #ffab97 }
.advice { margin-top: 0.15rem; font-size: 0.9rem; line-height: 1.3; color: var(--mist) }
.tools { display: flex; gap: 0.5rem }
