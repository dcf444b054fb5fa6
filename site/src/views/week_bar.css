nav { display: flex; gap: 2px; }

button {
  display: flex;
  gap: 0 6px;
  padding: 4px 11px;
  border: 0;
  background: none;
  box-shadow: none;
  color: var(--faded);
  font: 700 1rem var(--font-heading);
}

button:hover { background: #fffaf088; }
button[aria-pressed="true"] { background: var(--paper); box-shadow: var(--lift); color: var(--ink); }

.week { margin-right: 6px; border: 1px solid #d3b88f; color: var(--berry); }

@media (width < 1150px) {
  button { padding-inline: 7px; }
}

@media (width < 720px) {
  nav { width: 100%; }
  button { flex: 1; flex-direction: column; padding-inline: 0; }
  .week { flex: none; margin-right: 0; padding-inline: 4px; font-size: 0.9rem; }
}
