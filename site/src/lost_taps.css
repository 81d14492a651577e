.lost-taps {
  position: fixed;
  inset: auto 0.75rem 6rem;
  z-index: 5;
  display: flex;
  gap: 0.75rem;
  align-items: start;
  max-width: 30rem;
  max-height: 25dvh;
  margin: 0 auto;
  padding: 0.6rem 0.75rem;
  overflow-y: auto;
  border: 1px solid var(--border);
  border-radius: var(--radius);
  background: var(--card);
}

ul { display: grid; flex: 1; gap: 0.4rem; min-width: 0; margin: 0; padding: 0; list-style: none; overflow-wrap: anywhere }
small { display: block; color: var(--muted-foreground) }
button { position: sticky; top: 0 }

@media print { .lost-taps { display: none } }
