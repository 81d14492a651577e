.watching { display: grid; grid-template-columns: minmax(0, 1fr); gap: 1rem; width: 100%; max-width: 40rem; margin-inline: auto }
ol { display: grid; grid-template-columns: minmax(0, 1fr); gap: 1rem; margin: 0; padding: 0; list-style: none }
li { --gap: 0.75rem; scroll-margin-top: 11rem; overflow-wrap: anywhere }
h1 { font-size: 1.5rem }
h2 { font-size: 1.25rem }
progress { width: 100% }

.seat-bar { display: grid; gap: 0.5rem }
.seat-bar > .row { flex-wrap: nowrap }
.restaged { display: flex; gap: 0.5rem; color: var(--primary-text) }
.restaged :global(svg) { flex: none; width: 1rem; height: 1rem; margin-top: 0.2rem }
.question { padding: 0.9rem; border: 2px solid var(--primary); border-radius: var(--radius) }
li :global(.moment-heading) { flex: none }
.seat-bar .rehearsal { color: var(--foreground); font-weight: 600; overflow-wrap: anywhere }
