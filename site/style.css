@import "stet/look";

@palette { color: #a8323e; gray: warm }

:root {
  --font-heading: "Iowan Old Style", "Palatino Linotype", Palatino, Georgia, "Liberation Serif", serif;
  --radius: 10px;
  --ink: #3a281d;
  --faded: #6f5a49;
  --paper: #fffaf0;
  --table: #f4e7d0;
  --berry: #a8323e;
  --lift: 0 1px 2px #3b241526, 0 6px 18px #3b24151a;
}

/* Each tale has a ribbon's color, a deeper one for words and a pale one for backgrounds. */
.tale-farm { --ribbon: #f0ad2e; --deep: #96560a; --wash: #fcefcf; }
.tale-moon { --ribbon: #a893f0; --deep: #51409c; --wash: #ece7fb; }
.tale-sea { --ribbon: #41bfb4; --deep: #0d6b70; --wash: #dcf3ee; }

:root, body, .page { background: var(--table); }
h1, h2, p { margin: 0; }

.page {
  max-width: 1480px;
  margin-inline: auto;
  padding: 10px 20px 20px;
  overflow-x: clip;
  color: var(--ink);
  font: 1rem/1.4 var(--font-heading);
}

.masthead {
  display: flex;
  flex-wrap: wrap;
  justify-content: space-between;
  align-items: center;
  gap: 4px 20px;
  margin-bottom: 10px;
}

.masthead h1 { font-size: 1.8rem; }
.masthead em { color: var(--berry); }

/* The picture's column is as wide as lets the whole braid fit in the window. */
.kitchen {
  display: grid;
  grid-template-columns: min((100vh - 76px) * 320 / 750, 24vw, 400px) minmax(0, 1fr);
  align-items: start;
  outline: none;
  gap: 16px;
}

.stool { position: sticky; top: 10px; }
.telling { display: grid; grid-template-columns: minmax(0, 1fr); gap: 14px; }

/* Every drawing has the same pen. An eye is a line of no length, with round ends. */
.inked { fill: none; stroke: var(--ink); stroke-width: 1.3; stroke-linecap: round; stroke-linejoin: round; }
.scene { display: block; width: 100%; }
.eyes { stroke-width: 2.8; }

.mood-trouble { display: block; margin-top: 0.5em; font-style: italic; }
.mood-relief { color: var(--deep); font-weight: 700; }

/* In a narrower window, the picture is cropped to the braid and its charms. */
@media (width < 1150px) {
  .kitchen { grid-template-columns: min((100vh - 20px) * 166 / 750, 15vw) minmax(0, 1fr); gap: 12px; }
  .stool > svg { aspect-ratio: 166 / 750; }
  .telling { display: contents; }
  .telling > * { grid-column: 2; }
  .telling > :is(.grandmother, .alert) { grid-column: 1 / -1; order: -1; }
}

@media (width < 720px) {
  .page { padding: 8px 10px 16px; }
  .masthead h1 { font-size: 1.5rem; }
  .kitchen { grid-template-columns: min((100vh - 20px) * 166 / 750, 20vw) minmax(0, 1fr); gap: 10px; }
  .telling > .tales { grid-column: 1 / -1; order: -1; }
}

@media (prefers-reduced-motion: reduce) {
  * { animation: none !important; transition: none !important; }
}
