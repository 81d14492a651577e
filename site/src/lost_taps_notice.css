/* floating.css places this, and limits its height. */
.lost-taps {
  display: flex;
  gap: 0.75rem;
  align-items: start;
  padding: 0.6rem 0.75rem;
  border: 1px solid var(--destructive);
  border-radius: var(--radius);
  background: var(--popover);
}

ul { display: grid; flex: 1; gap: 0.4rem; min-width: 0; margin: 0; padding: 0; list-style: none; overflow-wrap: anywhere }
small { display: block; color: var(--muted-foreground) }
button { position: sticky; top: 0; width: min-content; white-space: normal }

@media print { .lost-taps { display: none } }
