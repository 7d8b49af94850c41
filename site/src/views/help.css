.help { width: min(62rem, 100% - 1.5rem); max-width: none }
.help > p { font-size: 1.05rem }

.rules { display: grid; grid-template-columns: repeat(auto-fit, minmax(13rem, 1fr)); gap: 1.25rem }
.rules svg { width: 100%; border-radius: 0.5rem; background: #d6bd8a }
.rules p { margin: 0; color: var(--mist) }
h3 { margin: 0.5rem 0 0.2rem; font: 700 1.15rem/1.2 var(--font-heading) }

.keys { display: block; columns: 13rem; column-gap: 1.25rem; padding-top: 1rem; border-top: 1px solid #3b4f5f }

@media (hover: none) and (pointer: coarse) {
  .keys { display: none }
}
