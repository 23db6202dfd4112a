.controls {
  grid-area: controls;
  display: grid;
  grid-template-columns: repeat(auto-fit, minmax(min(19rem, 100%), 1fr));
  align-items: start;
  gap: 0.9rem 2rem;
}

@media (width >= 62rem) {
  .controls {
    position: sticky;
    top: 0.75rem;
    max-height: calc(100dvh - 1.5rem);
    padding: 0 0.25rem 0.25rem;
    overflow-y: auto;
    scrollbar-width: thin;
  }
}

section { display: grid; gap: 0.25rem }

h2 {
  padding-bottom: 0.25rem;
  border-bottom: 1px solid var(--line);
  color: var(--muted-foreground);
  font-size: 0.72rem;
  letter-spacing: 0.09em;
  text-transform: uppercase;
}

.check { margin-top: 0.2rem; font-size: 0.87rem; font-weight: 400 }

.wanted-frames { color: var(--muted-foreground); font-size: 0.78rem }

.orders {
  display: grid;
  gap: 0.1rem;
  margin: 0;
  padding: 0;
  border: 0;

  legend { margin-bottom: 0.2rem; font-size: 0.87rem; font-weight: 400 }

  label {
    display: flex;
    align-items: center;
    gap: 0.5rem;
    padding: 0.25rem 0.5rem;
    border-radius: 6px;
    font-size: 0.87rem;
    font-weight: 400;
  }

  label:has(:checked) { background: var(--panel); outline: 1px solid var(--line) }

  code {
    margin-left: auto;
    padding: 0;
    background: none;
    color: var(--muted-foreground);
    font-size: 0.72rem;
  }
}
