footer {
  display: flex;
  align-items: center;
  gap: 0.5rem 1.5rem;
  padding: 0.75rem 1.5rem;
  min-height: 4.5rem;
}

[role="status"] { flex: 1; margin: 0; font: 1.2rem/1.25 var(--font-heading) }
.refused { color: #ffab97 }
