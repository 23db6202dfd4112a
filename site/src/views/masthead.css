.masthead {
  display: flex;
  flex-wrap: wrap;
  align-items: center;
  gap: 0.5rem 0.8rem;
  padding: 0.8rem 0;
}

hgroup { flex: 1 1 18rem }
h1 { font-size: 1.45rem; font-weight: 800; letter-spacing: -0.02em }
p { margin: 0; font-size: 0.87rem }

.ground { fill: #6f5b9c }

.arc {
  fill: none;
  stroke: var(--held);
  stroke-width: 4;
  stroke-linecap: round;
  stroke-dasharray: 0 6.7;
}

.presets { display: flex; flex-wrap: wrap; gap: 0.15rem }
