.stage { display: block; width: 100%; border-radius: 8px; user-select: none }
.held { --jump: var(--held) }
.tapped { --jump: var(--tapped) }

path { fill: none }
text { fill: #d9d5f5; font-size: 12px }

.target { stroke: #ffffff55; stroke-dasharray: 2 5 }
.ruler { stroke: #ffffff55 }
.window { stroke: var(--good); stroke-width: 2.5 }

@media (620px <= width < 75rem) {
  text { font-size: 16px }
}
