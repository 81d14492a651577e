.lost-taps {
  position: fixed;
  inset: auto 0.75rem calc(var(--notices-floor) + var(--toasts-part) + var(--stet-part));
  z-index: 5;
  display: flex;
  gap: 0.75rem;
  align-items: start;
  max-width: 30rem;
  max-height: calc(var(--notices-room) - var(--toasts-part) - var(--stet-part));
  margin: 0 auto;
  padding: 0.6rem 0.75rem;
  overflow-y: auto;
  border: 1px solid var(--destructive);
  border-radius: var(--radius);
  background: var(--popover);
}

ul { display: grid; flex: 1; gap: 0.4rem; min-width: 0; margin: 0; padding: 0; list-style: none; overflow-wrap: anywhere }
small { display: block; color: var(--muted-foreground) }
button { position: sticky; top: 0; width: min-content; white-space: normal }

@media print { .lost-taps { display: none } }
