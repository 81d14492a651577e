fieldset { display: block; padding: 0; border: 0 }

.spots {
  display: grid;
  grid-template-columns: repeat(3, 1fr);
  gap: 4px;
  padding: 6px 6px 14px;
  border-radius: 8px 8px 50% 50% / 8px 8px 14px 14px;
  background: #2b1d2a;
}

.spots label {
  display: grid;
  gap: 0;
  place-content: center;
  grid-template-columns: auto;
  min-height: 2.5rem;
  border-radius: 6px;
  color: #e5d5e2;
  font-size: 0.85rem;
  text-align: center;
  cursor: pointer;
}

.spots label:hover { background: #fff2 }
.spots label:has(:checked) { background: var(--limelight); color: #2b1d2a }
.spots label:has(:focus-visible) { outline: 2px solid #fff }
.audience { display: block; margin-top: 0.25rem; color: var(--muted-foreground); text-align: center }
