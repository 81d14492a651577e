.notice { display: grid; gap: 1rem; justify-items: center; padding: 15vh 1.5rem; text-align: center }
.notice :global(svg) { width: 3.5rem; height: 3.5rem; color: var(--primary-text) }
