.stars { stroke: #fff9; stroke-width: 2; stroke-linecap: round; vector-effect: non-scaling-stroke }

.body { fill: #f4f0ff }
.band { fill: var(--jump) }
.eye { fill: #1d1830 }
.hurt .body { fill: var(--bad) }

.ghost-hero {
  fill: #ffffff14;
  stroke: #fff8;
  stroke-dasharray: 3 3;
  vector-effect: non-scaling-stroke;
}
