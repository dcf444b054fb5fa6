/* The dialog is just the space that the calendar hangs in, before the kitchen's striped wall. */
.calendar {
  display: flex;
  flex-direction: column;
  gap: 0;
  width: min(1240px, 100vw - 8px);
  max-width: none;
  max-height: calc(100dvh - 8px);
  margin: auto;
  padding: 0 4px 8px;
  border: 0;
  background: none;
  box-shadow: none;
  overflow: visible;
  color: var(--ink);
}

.calendar::backdrop {
  background: repeating-linear-gradient(90deg, #f5d5aa 0 20px, #f9e0bd 20px 48px);
  backdrop-filter: none;
}

.string { flex: none; width: 200px; margin: 0 auto; }

.board {
  display: flex;
  flex-direction: column;
  min-height: 0;
  margin: 0;
  border: 1.5px solid var(--ink);
  border-radius: 6px;
  background: var(--paper);
  box-shadow: 0 6px 14px #3b241540;
  overflow: hidden;
}

/* Gingham, like her tablecloth. */
header {
  display: grid;
  grid-template-columns: 1fr auto 1fr;
  align-items: center;
  gap: 8px;
  padding: 14px 16px;
  border-bottom: 1.5px solid var(--ink);
  background:
    repeating-linear-gradient(90deg, #c4555a66 0 14px, transparent 14px 28px),
    repeating-linear-gradient(#c4555a66 0 14px, transparent 14px 28px);
}

.title {
  grid-column: 2;
  display: flex;
  align-items: center;
  gap: 18px;
  padding: 8px 20px;
  border-radius: 14px;
  outline: 1.5px dashed var(--berry);
  outline-offset: -5px;
  background: var(--paper);
  text-align: center;
}

.title > :global(svg) { width: 52px; height: 52px; }
h2 { color: var(--berry); font-size: 1.6rem; font-style: italic; }
.tally { margin: 0; color: var(--ink); font-size: 1rem; font-weight: 700; }
.close { justify-self: end; border: 1.5px solid var(--ink); background: var(--paper); color: var(--ink); }
.close:hover { background: white; }

.leaves {
  display: grid;
  grid-template-columns: repeat(4, minmax(0, 1fr));
  gap: 10px 16px;
  padding: 0 16px 8px 10px;
  overflow-y: auto;
  scroll-padding-block: 36px;
}

table { width: 100%; margin: 0; border-collapse: collapse; table-layout: fixed; }
th, td { padding: 0; border: 0; background: none; text-align: center; vertical-align: middle; }
th { color: var(--berry); font: 700 0.95rem var(--font-heading); }
thead th { position: sticky; top: 0; z-index: 2; padding-block: 5px; background: var(--paper); color: var(--faded); font-size: 0.85rem; }
thead th:first-child { width: 38px; }
td { border: 1px solid #d3b88f; }

.square {
  position: relative;
  display: flex;
  justify-content: center;
  gap: 0;
  width: 100%;
  height: 44px;
  padding: 0;
  border: 0;
  border-radius: 0;
  background: none;
  box-shadow: none;
  color: var(--faded);
}

.square:hover { background: #fcefcf; }
.square:focus-visible { z-index: 1; outline: 2px solid var(--ink); outline-offset: 0; }

/* She has ringed this morning in red crayon. */
.square[aria-current]::after, .ring {
  border: 2.5px solid var(--berry);
  border-radius: 55% 45% 52% 48%;
  rotate: -8deg;
}

.square[aria-current]::after { content: ""; position: absolute; inset: 3px 0; }
.square:has(.begun) { background: #dcf3ee; }
.begun { position: absolute; top: 1px; right: 1px; display: flex; }
.pencil { width: 13px; height: 13px; color: #0d6b70; fill: #41bfb4; }

.key { display: flex; justify-content: center; gap: 24px; padding: 6px; color: var(--faded); font-size: 0.9rem; }
.key > span { display: flex; align-items: center; gap: 6px; }
.ring { width: 22px; height: 17px; }

@media (width < 1200px) {
  .calendar { width: min(720px, 100vw - 8px); }
  .leaves { grid-template-columns: repeat(2, minmax(0, 1fr)); }
}

@media (width < 640px) {
  .calendar { width: min(420px, 100vw - 8px); }
  .leaves { grid-template-columns: minmax(0, 1fr); padding-inline: 4px 8px; }
}

@media (width < 640px) or (height < 500px) {
  header { grid-template-columns: auto auto; justify-content: space-between; padding: 8px; }
  .title { grid-column: 1; padding: 8px 12px; }
  .title > :global(svg) { display: none; }
  h2 { font-size: 1.2rem; }
  .tally { font-size: 0.9rem; }
}
