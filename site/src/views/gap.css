.yes { color: var(--good) }
.no { color: var(--bad) }
.caption, .note { font-size: 0.87rem }
.note { padding-left: 0.6rem; border-left: 3px solid var(--tapped) }
