svg { display: block; width: 100%; border-radius: 8px; background: var(--night) }
path { fill: none; stroke-linecap: round }
text { fill: var(--muted-foreground); font-size: 12px }

.ground { stroke: var(--line) }
.target { stroke: #ffffff55; stroke-dasharray: 2 5 }
.ideal { stroke: white; stroke-width: 1.2; opacity: 0.8 }
.textbook { stroke: var(--textbook) }
.corrected { stroke: var(--good) }
