<svg xmlns="http://www.w3.org/2000/svg" viewBox="0 0 40 40">
  <path d="M0 32h12v8H0zM28 26h12v14H28z" fill="#6f5b9c"/>
  <path d="M6 27Q17 -12 33 20" fill="none" stroke="#ffb938" stroke-width="5" stroke-linecap="round" stroke-dasharray="0 8"/>
</svg>
