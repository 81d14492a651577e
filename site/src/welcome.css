.welcome {
  display: flex;
  flex-wrap: wrap;
  gap: 2rem 4rem;
  place-content: center;
  align-items: center;
  min-height: 100dvh;
  padding: 1.5rem;
  background: radial-gradient(ellipse 70% 60% at 30% 0, color-mix(in oklab, var(--primary) 22%, transparent), transparent);
}

.welcome > .stack { max-width: 27rem }
.welcome > :global(.sign-in) { margin: 0 }
.emblem { width: 3.5rem; height: 3.5rem; color: var(--primary-text) }
h1 { font-size: clamp(2.2rem, 6vw, 3.4rem); line-height: 1.05 }
p { font-size: 1.1rem; color: var(--muted-foreground) }
