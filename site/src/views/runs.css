.held { --jump: var(--held) }
.tapped { --jump: var(--tapped) }

path { fill: none }
.ideal { stroke: white; stroke-width: 1.2; opacity: 0.8 }
.steps { stroke: var(--jump); stroke-linecap: round }
.faint { opacity: 0.65 }
