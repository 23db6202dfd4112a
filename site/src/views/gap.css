.yes { color: var(--good) }
.no { color: var(--bad) }
.caption { font-size: 0.87rem }

.screen { position: relative; display: grid; gap: 0.4rem }
.picture { position: relative; overflow: clip; overflow-clip-margin: 4px }

@media (width >= 50rem) {
  .legend { position: absolute; top: 0.3rem; right: 0.7rem; pointer-events: none }
}
