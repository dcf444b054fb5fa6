.grandmother {
  display: grid;
  grid-template-columns: auto minmax(0, 1fr) auto;
  align-items: center;
  gap: 6px 16px;
}

.grandmother :global(.portrait) { width: 88px; height: 88px; border-radius: 50%; box-shadow: var(--lift); }

.speech {
  position: relative;
  display: grid;
  align-items: center;
  padding: 8px 16px;
  border-radius: 14px;
  background: var(--paper);
  box-shadow: var(--lift);
  font-size: 1.12rem;
  line-height: 1.3;
}

/* Her longest speech is always there unseen, so the cards don't move as the pointer passes over. */
.speech::after { content: attr(data-longest); visibility: hidden; }
.speech::after, .speech span { grid-area: 1 / 1; }

.speech::before {
  content: "";
  position: absolute;
  top: calc(50% - 7px);
  left: -7px;
  width: 14px;
  height: 14px;
  background: inherit;
  rotate: 45deg;
}

.requests { display: grid; justify-items: end; gap: 8px; font-family: var(--font-sans); }
.count { color: var(--faded); font-size: 0.85rem; font-weight: 600; }
.buttons { display: flex; flex-wrap: wrap; gap: 6px; }
.requests:focus { outline: none; }

button { padding-inline: 10px; font-size: 0.85rem; }
button:not(.primary) { border: 1px solid #d3b88f; background: var(--paper); color: var(--ink); }
button:not(.primary):enabled:hover { border-color: var(--faded); background: white; }

@media (width < 1150px) {
  .grandmother { grid-template-columns: auto minmax(0, 1fr); }
  .requests { grid-column: 1 / -1; display: flex; flex-wrap: wrap; justify-content: space-between; align-items: center; }
}

@media (width < 720px) {
  .grandmother { column-gap: 12px; }
  .grandmother :global(.portrait) { width: 68px; height: 68px; }
  .speech { padding-inline: 12px; font-size: 0.97rem; }
  .buttons, button { flex-grow: 1; }
}
