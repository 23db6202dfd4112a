.yes { color: var(--good) }
.no { color: var(--bad) }
.caption { font-size: 0.87rem }

.screen { display: contents }
.picture { position: relative; overflow: clip; overflow-clip-margin: 4px }

/* Otherwise a browser may scroll the page to follow something that moves inside the picture. */
.picture > :global(*) { overflow-anchor: none }

@media (width >= 75rem) {
  .screen { position: relative; display: block }
  .legend { position: absolute; top: 0.3rem; right: 0.7rem; pointer-events: none }
}

h2 button { font: inherit }
