.strip { display: flex; flex-wrap: wrap; gap: 2px 0; margin: 0; padding: 0; list-style: none }
.strip li { padding: 3px 2px; border-bottom: 4px solid transparent }
.strip .in-run { border-color: var(--foreground) }

.strip a {
  display: grid;
  place-content: center;
  justify-items: center;
  width: 2.4rem;
  height: 2.4rem;
  border: 1px solid var(--tone-edge);
  border-radius: 6px;
  background: var(--tone-fill);
  color: var(--tone-ink);
  font-size: 0.78rem;
  font-weight: 600;
  line-height: 1.15;
  text-decoration: none;
  print-color-adjust: exact;
}

.strip a:hover { outline: 2px solid var(--foreground) }
.strip .tone-unwatched { border-style: dashed }
.strip :global(svg) { width: 0.95rem; height: 0.95rem }

.run-length { display: inline-grid; line-height: 1.2 }
.run-key { margin-inline-start: 0.5rem; color: var(--muted-foreground) }
.run-key::before { content: ""; display: inline-block; width: 1.75rem; margin-inline-end: 0.4rem; border-top: 4px solid var(--foreground); vertical-align: middle }
