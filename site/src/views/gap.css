.yes { color: var(--good) }
.no { color: var(--bad) }
.caption, .note { font-size: 0.87rem }
.note { padding-left: 0.6rem; border-left: 3px solid var(--tapped) }

.screen { position: relative }
.screen .legend { position: absolute; top: 0.4rem; right: 0.7rem; pointer-events: none }
