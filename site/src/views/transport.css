.transport {
  display: grid;
  grid-template-columns: 6rem minmax(0, 1fr) 10rem;
  align-items: center;
  gap: 0.7rem;

  input { width: 100%; height: 1.5rem; min-height: 0 }
}

.readout {
  color: var(--muted-foreground);
  font-size: 0.8rem;
  font-variant-numeric: tabular-nums;
  white-space: nowrap;
}

.slow { align-items: center; font-size: 0.87rem; font-weight: 400 }
