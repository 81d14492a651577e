.sheet { max-width: 48rem; overflow-wrap: anywhere }
article { display: grid; gap: 0.6rem; padding-top: 1rem; border-top: 1px solid var(--border) }
h3, h4 { margin: 0 }
h4 { font-size: 0.9rem; --gap: 0.5rem }
ul { display: grid; gap: 0.6rem; margin: 0; padding: 0; list-style: none }
li { display: flex; flex-wrap: wrap; gap: 0.2rem 0.75rem; align-items: center }
q { white-space: pre-line }

.staging { display: grid; gap: 0.4rem; margin-inline-start: 2.65rem }
.signed { flex-basis: 100%; max-width: none; margin: 0 }
.controls { --gap: 0.5rem 1rem }
.controls select { width: auto; max-width: 100% }
.narrowed { font-weight: 600 }

/* A verdict's word and icon say what it is, so on paper it needs no color. */
@media print {
  .controls { display: none }
  .sheet, .sheet :global(*) { color: var(--foreground); background: none }
  .sheet :global(:is(.verdict, .badge, .moment-number)) { border: 1px solid var(--foreground) }
  .sheet a { text-decoration: none }
  article :global(.moment-heading), h4 { break-after: avoid }
  li { break-inside: avoid }
}
