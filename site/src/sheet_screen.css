.sheet { max-width: 48rem; overflow-wrap: anywhere }
article { display: grid; gap: 0.6rem; padding-top: 1rem; border-top: 1px solid var(--border) }
h3, h4 { margin: 0 }
h4 { font-size: 0.9rem; --gap: 0.5rem }
ul { display: grid; gap: 0.6rem; margin: 0; padding: 0; list-style: none }
li { display: flex; flex-wrap: wrap; gap: 0.2rem 0.75rem; align-items: center }
q { white-space: pre-line }

.staging { display: grid; gap: 0.4rem; margin-inline-start: 2.65rem }
.signed { flex-basis: 100%; max-width: none; margin: 0 }
