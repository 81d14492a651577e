.play-header {
  display: flex;
  flex-wrap: wrap;
  gap: 0.5rem 2rem;
  justify-content: space-between;
  align-items: end;
  border-bottom: 1px solid var(--border);
}

hgroup { padding-bottom: 0.75rem; min-width: 0 }
nav { display: flex; margin-bottom: -1px }

nav a {
  display: flex;
  gap: 0.4rem;
  justify-content: center;
  align-items: center;
  padding: 0.75rem 1rem;
  border-bottom: 3px solid transparent;
  color: var(--muted-foreground);
  font-weight: 500;
  white-space: nowrap;
  text-decoration: none;
}

nav a:hover { color: var(--foreground) }
nav a[aria-current] { border-color: var(--primary); color: var(--primary-text) }
nav :global(svg) { width: 1.1rem; height: 1.1rem }

@media (max-width: 40rem) {
  h1 { font-size: 1.6rem }
  hgroup { padding-bottom: 0 }
  nav { width: 100%; flex-wrap: wrap }
  nav a { flex: auto; padding-inline: 0.25rem }
  nav :global(svg) { display: none }
}

@media print { nav { display: none } }
