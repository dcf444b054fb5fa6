nav { display: flex; gap: 2px; }

button {
  display: flex;
  gap: 0 6px;
  padding: 4px 11px;
  border: 0;
  background: none;
  box-shadow: none;
  color: var(--faded);
  font: 700 1rem var(--font-heading);
}

button:hover { background: #fffaf088; }
button[aria-pressed="true"] { background: var(--paper); box-shadow: var(--lift); color: var(--ink); }

.prize { display: flex; align-items: center; gap: 1px; height: 18px; }
.won, .unwon { width: 11px; height: 11px; }
.unwon { opacity: 0.55; }
.won { color: var(--berry); fill: currentColor; }
.star { width: 18px; height: 18px; color: #96560a; fill: #ffc93c; }

@media (width < 720px) {
  nav { width: 100%; }
  button { flex: 1; flex-direction: column; padding-inline: 0; }
}
