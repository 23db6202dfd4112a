.reach {
  :global(table) { width: 100%; table-layout: fixed }
  :global(th) { padding-inline: 0.4rem; white-space: normal }
  :global(td) { height: auto; padding: 0; white-space: normal }
  :global(:is(th, td):first-child) { padding-inline: 0.4rem 0; text-align: start }
  :global(tr:has(.present)) { --row-background: var(--raised) }
}

.present {
  padding: 0 0.3rem;
  border-radius: 4px;
  background: var(--foreground);
  color: var(--night);
  font-size: 0.72rem;
}

.figure, .blank {
  display: block;
  width: 100%;
  min-height: 2rem;
  padding: 0.3rem 0.4rem;
  text-align: end;
  font-variant-numeric: tabular-nums;
  line-height: 1.4rem;
}

.blank { color: var(--muted-foreground) }

.figure {
  border-radius: 6px;
  color: var(--column);
  font-weight: 600;
  white-space: normal;

  &:hover { background: var(--line) }
  &:focus-visible { outline-offset: -2px }
}
