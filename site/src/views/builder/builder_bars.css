.lanes { display: flex; align-items: center; gap: 0.3rem; margin-inline-start: auto }
.lanes span { margin-inline-end: 0.2rem; color: var(--mist) }
.lanes button { width: 2.25rem; min-width: 0; padding-inline: 0 }

.workbench { display: grid; gap: 0.4rem }
.workbench > div { display: flex; gap: 0.4rem }
.workbench button { flex: 1 1 auto }
.length { flex: none; width: 6rem }
select { width: 100%; background-color: #243441; border-color: #3b4f5f; color: var(--cream) }

button[aria-pressed="true"], button[aria-pressed="true"]:hover { background: var(--cream); color: var(--night) }

@media (width < 700px), (height < 480px) {
  .lanes { gap: 0.2rem; font-size: 0.85rem }
  .lanes button { width: 1.9rem }
  .workbench > div { gap: 0.25rem; min-width: 0 }
  .workbench button { min-width: 0; padding-inline: 0.25rem; font-size: 0.85rem }
  .workbench :global(svg) { display: none }
  .length { width: 5.6rem }
}
