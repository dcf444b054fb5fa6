.prize { display: flex; align-items: center; gap: 1px; height: 18px; }
.won, .unwon { width: 11px; height: 11px; }
.unwon { opacity: 0.55; }
.won { color: var(--berry); fill: currentColor; }
.star { width: 18px; height: 18px; color: #96560a; fill: #ffc93c; }
