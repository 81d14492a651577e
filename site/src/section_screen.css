.summary { display: grid; gap: 0.25rem }
.summary p { margin: 0 }
.story { margin: 0; padding: 0; list-style: none }

.story li {
  display: flex;
  flex-wrap: wrap;
  gap: 0.25rem 0.75rem;
  align-items: center;
  padding: 0.55rem 0.75rem;
  border-inline-start: 4px solid var(--border);
}

.story li > div { display: grid; flex: 1 1 8rem; justify-items: start; overflow-wrap: anywhere }
.story .in-run { border-color: var(--foreground); background: color-mix(in oklab, var(--destructive) 9%, transparent) }
