.pad {
  position: absolute;
  inset: 0;
  display: grid;
  place-content: start;
  width: 100%;
  height: 100%;
  padding: 0.7rem 1rem;
  border-radius: 8px;
  background: none;
  touch-action: none;
  user-select: none;

  span { font-size: 1.5rem; font-weight: 800; line-height: 1.2; text-align: start }
  .landed { color: var(--good) }
  small { display: block; color: #d9d5f5; font-size: 0.8rem; font-weight: 400 }
}

.score {
  display: flex;
  flex-wrap: wrap;
  align-items: center;
  justify-content: space-between;
  min-height: 1.6rem;
  color: var(--muted-foreground);
  font-size: 0.87rem;

  b { color: var(--foreground) }
}
