figure { display: grid; justify-items: center; gap: 0.4rem; margin: 0 }
svg { display: block; width: 100%; max-width: 32rem; border-radius: 8px; background: var(--night) }
path { fill: none }

text {
  fill: var(--muted-foreground);
  stroke: var(--night);
  stroke-width: 4;
  paint-order: stroke;
  font-size: 13px;
}

.tiles { stroke: #ffffff18 }
.start { fill: #3b2f52 }
.top { stroke: #b7a3e8; stroke-width: 3 }
.goal { fill: #b7a3e822; stroke: #b7a3e8; stroke-dasharray: 4 3 }
.corner { fill: none; stroke: white; stroke-width: 2 }
.now { fill: white }

.bars { stroke: color-mix(in srgb, var(--column) 55%, var(--night)); stroke-width: 4 }
.outline { stroke: var(--column); stroke-width: 1.5 }
.ends { stroke: var(--column); stroke-width: 7; stroke-linecap: round }

.legend li::before { background: var(--column) }
