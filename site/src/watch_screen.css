.watching { display: grid; grid-template-columns: minmax(0, 1fr); gap: 1rem; width: 100%; max-width: 40rem; margin-inline: auto }
ol { display: grid; grid-template-columns: minmax(0, 1fr); gap: 1rem; margin: 0; padding: 0; list-style: none }
li { --gap: 0.75rem; scroll-margin-top: 11rem; overflow-wrap: anywhere }
h1 { font-size: 1.5rem }
h2 { font-size: 1.25rem }
progress { width: 100% }

.seat-bar { display: grid; gap: 0.5rem }
.seat-bar > .row { flex-wrap: nowrap }
.restaged { display: flex; gap: 0.5rem; color: var(--primary-text) }
.restaged :global(svg) { flex: none; width: 1rem; height: 1rem; margin-top: 0.2rem }
.just-restaged { padding: 0.9rem; border: 2px solid var(--primary); border-radius: var(--radius) }

.moment-heading { flex: none }
.verdicts { display: grid; grid-template-columns: repeat(4, 1fr); gap: 0.4rem }

.verdicts button {
  display: grid;
  gap: 0.25rem;
  grid-template-rows: auto 2em;
  place-content: center;
  place-items: center;
  padding: 0.6rem 0 0.3rem;
  border: 2px solid color-mix(in oklab, var(--foreground) 24%, transparent);
  border-radius: var(--radius);
  font-size: 0.85rem;
  font-weight: 600;
  line-height: 1.1;
  text-align: center;
}

.verdicts :global(svg) { width: 1.5rem; height: 1.5rem }
.verdicts button:hover { border-color: var(--tone-edge) }
.verdicts button[aria-pressed=true] { border-color: var(--tone-edge); background: var(--tone-fill); color: var(--tone-ink) }
.verdicts .tone-clear[aria-pressed=true] { border-color: var(--tone-ink) }

.after-verdict { --gap: 1.25rem; min-height: 1.75rem }
.note { margin: 0; white-space: pre-line }
