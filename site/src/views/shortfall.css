.shortfall {
  container-type: inline-size;
  display: flex;
  flex-wrap: wrap;
  align-items: center;
  gap: 0.3rem 0.8rem;
  border-color: var(--held);
}

p { margin: 0; font-size: 0.87rem }
small { color: var(--good); font-size: 0.78rem }

/* This is as large while it waits as when it has buttons, so that what's below it holds still. */
.offers {
  display: flex;
  flex: 1 1 44rem;
  align-items: center;
  gap: 0.4rem;
  min-width: 0;
  min-height: 2rem;
}

@media (width < 75rem) {
  .offers { flex-wrap: wrap; min-height: 2.9rem }

  button {
    flex-direction: column;
    gap: 0;
    min-width: 0;
    height: auto;
    min-height: 2.9rem;
    padding: 0.2rem 0.45rem;
    font-size: 0.8rem;
    line-height: 1.25;
    white-space: normal;
  }
}

/* The longest three wouldn't fit side by side, so each has a line. */
@container (width < 22rem) {
  .offers { flex-flow: column; align-items: stretch; min-height: 7.4rem }
  button { flex-direction: row; justify-content: space-between; gap: 0.4rem; min-height: 2.2rem }
}
