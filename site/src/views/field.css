.field {
  position: relative;
  display: grid;
  grid-template-columns: 6.7rem minmax(0, 1fr) 3.7rem 2.7rem;
  align-items: center;
  gap: 0 0.45rem;

  label { font-size: 0.87rem; font-weight: 400; white-space: nowrap; cursor: help }
  input { width: 100%; min-width: 0; height: 1.85rem; min-height: 0 }
  input[id] { padding: 0 0.4rem; text-align: end; font-variant-numeric: tabular-nums }

  /* The message floats, so that it doesn't move what's below it. */
  small {
    position: absolute;
    inset: 0 6.9rem 0 auto;
    display: grid;
    align-items: center;
    padding: 0 0.5rem;
    border: 1px solid var(--bad);
    border-radius: 6px;
    background: var(--panel);
    color: var(--bad);
    font-size: 0.75rem;
    line-height: 1;
    pointer-events: none;
  }
}

.unit { color: var(--muted-foreground); font-size: 0.75rem }
