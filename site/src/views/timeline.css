.timeline { display: grid; gap: 0.3rem }

.cleared { --outcome: var(--good) }
.toehold { --outcome: #d9e36a }
.too_early { --outcome: #4b4f58 }
.clipped_corner { --outcome: #e59bff }
.hit_side { --outcome: #c9485d }
.fell { --outcome: #4d9bff }

.strip, .key {
  display: grid;
  grid-template-columns: 4.8rem minmax(0, 1fr) 7.6rem;
  align-items: center;
  gap: 0 0.7rem;
}

.strip.held { --jump: var(--held) }
.strip.tapped { --jump: var(--tapped) }
button { border: 1px solid var(--line); background: none; color: var(--jump) }
button[aria-pressed="true"] { border-color: var(--jump); background: var(--jump); color: var(--night) }

.cells {
  --cell: calc(100% / var(--cells));
  position: relative;
  display: flex;
  height: 1.6rem;

  span { flex-basis: 0; background: var(--outcome) }
  &:has(:focus-visible) { outline: 2px solid var(--foreground); outline-offset: 3px }

  &.ruled::before {
    content: "";
    position: absolute;
    inset: 0;
    background: linear-gradient(90deg, var(--panel) 1px, transparent 0) 0 0 / var(--cell) 100%;
  }

  /* The slider lies unseen over the cells, so that they can be clicked, dragged along and keyed. */
  input {
    position: absolute;
    inset: 0;
    width: 100%;
    height: 100%;
    min-height: 0;
    margin: 0;
    padding: 0 calc(var(--cell) / 2);
    opacity: 0;
    appearance: none;
    cursor: pointer;
  }

  input::-webkit-slider-thumb { width: 1px; border: 0; appearance: none }
  input::-moz-range-thumb { width: 1px; border: 0 }
}

.cursor {
  position: absolute;
  inset: 0 auto 0 calc(var(--cell) * var(--frame));
  width: var(--cell);
  border-radius: 1px;
  outline: 2px solid white;
}

.size {
  display: grid;
  align-content: center;
  height: 2.1rem;
  color: var(--muted-foreground);
  line-height: 1.1;

  &.open b { color: var(--good) }
  small { font-size: 0.75rem; white-space: nowrap }
}

.key {
  display: flex;
  flex-wrap: wrap;
  justify-content: space-between;
  color: var(--muted-foreground);
  font-size: 0.78rem;

  ul { display: flex; flex-wrap: wrap; gap: 0 0.8rem; margin: 0; padding: 0; list-style: none }
  li { margin: 0 }

  li::before {
    content: "";
    display: inline-block;
    width: 0.65rem;
    height: 0.65rem;
    margin-right: 0.3rem;
    border-radius: 2px;
    background: var(--outcome);
  }
}

.trust { color: var(--muted-foreground); font-size: 0.78rem }

@media (width < 36rem) {
  .strip { grid-template-columns: 4.8rem minmax(0, 1fr); gap: 0.2rem 0.7rem }
  .cells { grid-area: 2 / 1 / 3 / 3; height: 2rem; margin-bottom: 0.3rem }
  .size { display: flex; align-items: center; gap: 0.5rem }
}
