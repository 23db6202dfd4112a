.charts { display: grid; grid-template-columns: 520fr 300fr; gap: 0.7rem }
.legend .textbook::before { background: var(--textbook) }
.legend .corrected::before { background: var(--good) }

@media (width < 620px) {
  .charts { grid-template-columns: 1fr }
}
