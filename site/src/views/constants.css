dl {
  display: grid;
  grid-auto-columns: 1fr;
  grid-auto-flow: column;
  gap: 0.5rem 1rem;
  margin: 0;
}

dt, dd { margin: 0; color: var(--muted-foreground); font-size: 0.8rem }
dt { white-space: nowrap }
dd b { color: var(--foreground); font: 600 1.3rem var(--mono) }

.accuracy {
  padding-left: 0.6rem;
  border-left: 3px solid var(--held);
  font-size: 0.87rem;

  &.on-target { border-color: var(--good) }
  button { margin-left: 0.4rem; font-size: inherit }
}

@media (width < 620px) {
  dl { grid-auto-flow: row; grid-template-columns: 1fr 1fr }
}
