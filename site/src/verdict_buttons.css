.verdicts { display: grid; grid-template-columns: repeat(4, 1fr); gap: 0.4rem }

.verdicts button {
  display: grid;
  gap: 0.25rem;
  grid-template-rows: auto 2em;
  place-content: center;
  place-items: center;
  padding: 0.6rem 0 0.3rem;
  border: 2px solid color-mix(in oklab, var(--foreground) 24%, transparent);
  border-radius: var(--radius);
  font-size: 0.85rem;
  font-weight: 600;
  line-height: 1.1;
  text-align: center;
}

.verdicts :global(svg) { width: 1.5rem; height: 1.5rem }
.verdicts button:hover { border-color: var(--tone-edge) }
.verdicts button[aria-pressed=true] { border-color: var(--tone-edge); background: var(--tone-fill); color: var(--tone-ink) }
.verdicts .tone-clear[aria-pressed=true] { border-color: var(--tone-ink) }

.after-verdict { --gap: 1.25rem; min-height: 1.75rem }
.note { margin: 0; white-space: pre-line }
