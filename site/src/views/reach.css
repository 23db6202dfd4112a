.reach {
  :global(table) { width: 100%; table-layout: fixed }
  :global(th) { padding-inline: 0.4rem; white-space: normal }
  :global(td) { height: auto; padding: 0; white-space: normal }
  :global(:is(th, td):first-child) { padding-inline: 0.4rem 0; text-align: start }
  :global(tr:has(.present)) { --row-background: var(--raised) }
}

.sides {
  display: grid;
  grid-template-columns: repeat(auto-fit, minmax(min(22rem, 100%), 1fr));
  align-items: start;
  gap: 0.7rem 1.25rem;
}

.figures { margin-inline: 0; padding-inline: 0 }
.page-limit { padding: 0.4rem 0.4rem 0 }

.present {
  padding: 0 0.3rem;
  border-radius: 4px;
  background: var(--foreground);
  color: var(--night);
  font-size: 0.72rem;
}

.figure, .blank {
  display: block;
  width: 100%;
  min-height: 2rem;
  padding: 0.3rem 0.4rem;
  text-align: end;
  font-variant-numeric: tabular-nums;
  line-height: 1.4rem;
}

.blank { color: var(--muted-foreground) }

.figure {
  border-radius: 6px;
  color: var(--column);
  font-weight: 600;
  white-space: normal;

  &:hover { background: var(--line) }
  &:focus-visible { outline-offset: -2px }
}

@media (width < 620px) {
  .reach :global(:is(th, td)) { font-size: 0.8rem }
  .reach :global(th), .figure, .blank { padding-inline: 0.15rem }
  .figure, .blank { min-height: 2.4rem; line-height: 1.2; align-content: center }
}
