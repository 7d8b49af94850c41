.beaches { width: min(60rem, 100% - 1.5rem); max-width: none }
.total { margin: 0 0 0 auto; color: var(--gold) }

ol {
  display: grid;
  grid-template-columns: repeat(auto-fill, minmax(min(12rem, 45%), 1fr));
  gap: 0.75rem;
  margin: 0;
  padding: 0;
  list-style: none;
}

.yours { flex-wrap: wrap; justify-content: space-between; margin-top: 1.5rem }

li { display: grid; grid-template: 1fr auto / 100%; gap: 0.25rem; margin: 0 }
.actions { display: flex; flex-wrap: wrap; gap: 0.25rem }
.actions button { flex: 1 1 auto; color: var(--mist) }
.actions > :is(:first-child, label) { width: 100% }
.level { display: grid; grid-template-columns: 100%; align-content: start; gap: 0.3rem; padding: 0.5rem; border-radius: 0.6rem; text-align: start }
.level[aria-current="true"] { box-shadow: 0 0 0 2px var(--gold) }
.level > svg { width: 100%; height: auto; border-radius: 0.35rem }
strong { font: 700 1.05rem/1.2 var(--font-heading); overflow-wrap: anywhere }
.record { display: flex; flex-wrap: wrap; align-items: center; justify-content: space-between }
small, .none { color: var(--mist) }

.wet { fill: #cfb581 }
.dry { fill: #f0dfb3 }
.water { fill: #3c8490 }
.timber { stroke: #6a4222; stroke-width: 4.5 }
.hull { fill: var(--paint); stroke: var(--paint); stroke-linejoin: round }
circle { fill: #22262a }
