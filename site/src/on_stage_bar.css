/* floating.css places this. If you make it taller, raise --bar-height there. */
.on-stage-bar {
  display: flex;
  gap: 0.5rem;
  align-items: center;
  padding: 0.6rem 0.75rem 0.6rem 1rem;
  border: 2px solid var(--limelight);
  border-radius: var(--radius);
  background: #2b1d2a;
  box-shadow: 0 6px 24px #0005;
}

.on-stage-bar > div { display: grid; flex: 1; min-width: 0 }
small { color: #e5d5e2 }
a { overflow: hidden; color: var(--limelight); font-size: 1.15rem; font-weight: 600; text-overflow: ellipsis; white-space: nowrap }
.on-stage-bar button { background: #fff2; color: #fff }
.on-stage-bar button:hover { background: #fff3 }

@media print { .on-stage-bar { display: none } }
