@import "stet/look";

@palette { color: #ffb938; gray: cool }

:root {
  --radius: 8px;
  --font-size: 15px;
  --mono: ui-monospace, "SF Mono", "Cascadia Mono", Menlo, Consolas, "DejaVu Sans Mono", monospace;

  --night: #12111f;
  --panel: #1b1a2d;
  --raised: #292743;
  --line: #33314f;
  --held: #ffb938;
  --tapped: #5ad7f0;
  --good: #5fdc8b;
  --bad: #ff6b7a;
  --textbook: #9a7be0;
}

:root, .dark {
  --background: var(--night);
  --card: var(--panel);
  --popover: var(--raised);
  --muted: var(--raised);
  --secondary: var(--raised);
  --accent: var(--raised);
  --border: var(--line);
  --muted-foreground: light-dark(#55527a, #aaa7c6);
}

.page {
  max-width: 92rem;
  margin: 0 auto;
  padding: 0 1.25rem 3rem;
}

main {
  display: grid;
  grid-template: "controls results" auto "controls details" 1fr / 22rem minmax(0, 1fr);
  align-items: start;
  gap: 0.9rem 1.25rem;
}

.results, .details {
  display: grid;
  grid-template-columns: minmax(0, 1fr);
  gap: 0.9rem;
}

.bench { display: contents }
.results { grid-area: results }
.details { grid-area: details }

.card {
  display: grid;
  grid-template-columns: minmax(0, 1fr);
  gap: 0.6rem;
  padding: 0.8rem 1rem;
  border: 1px solid var(--line);
  border-radius: 12px;
  background: var(--panel);

  > header {
    display: flex;
    flex-wrap: wrap;
    align-items: center;
    justify-content: space-between;
    gap: 0.5rem 1rem;
    margin: 0;
  }

  h2 { margin: 0; font-size: 1.05rem }
  p { margin: 0; font-size: 0.87rem }
}

.note { padding-left: 0.6rem; border-left: 3px solid var(--tapped) }

/* The reach table's columns, wherever they're shown. */
.reach {
  .no_jump { --column: var(--good) }
  .tapped { --column: var(--tapped) }
  .held { --column: var(--held) }
  .limit { --column: var(--bad) }
}

.legend {
  display: flex;
  flex-wrap: wrap;
  gap: 0 0.9rem;
  margin: 0;
  padding: 0;
  color: #bdb9dc;
  font-size: 0.78rem;
  list-style: none;

  li { display: flex; align-items: center; gap: 0.35rem; margin: 0 }
  li[class]::before { content: ""; width: 7px; height: 7px; border-radius: 50% }
  li.ideal::before { width: 16px; height: 1.5px; border-radius: 0; background: white }
  li.takeoffs::before { width: 2.5px; height: 10px; border-radius: 0; background: var(--good) }
  li.held::before { background: var(--held) }
  li.tapped::before { background: var(--tapped) }
}

@media (width < 62rem) {
  .page { padding-inline: 0.6rem }
  main { grid-template: "results" "controls" "details" / minmax(0, 1fr) }
}

/* On a phone the fields come after the picture, so the picture stays in view while they scroll. */
@media (width < 620px) and (height >= 600px) {
  main { grid-template: "bench" "details" / minmax(0, 1fr) }
  .bench { grid-area: bench; display: flex; flex-direction: column; gap: 0.7rem }
  .results, .card.gap { display: contents }
  .bench .picture { position: sticky; top: 0; z-index: 1; background: var(--night) }
  html { scroll-padding-top: 60vw }
}
