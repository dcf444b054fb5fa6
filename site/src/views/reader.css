.reader { overflow: hidden; border-radius: 14px; background: var(--paper); box-shadow: var(--lift); }

/* A tale that's scrolled to lines up with the picture, which sticks 10 pixels below the top. */
.reader { scroll-margin-top: 10px; }

.reader :global([role="tablist"]) { display: grid; grid-template-columns: repeat(3, minmax(0, 1fr)); gap: 0; }
.reader :global([role="tab"]) { height: auto; margin: 0; padding: 0; border: 0; white-space: normal; }
.reader :global([role="tabpanel"]) { margin: 0; padding: 0; outline-offset: -3px; }

.label { width: 100%; height: 100%; padding: 9px 4px; background: var(--wash); color: var(--deep); }
.label b { display: block; font: 700 1.2rem/1.2 var(--font-heading); }
.label small { color: inherit; font: 0.8rem/1.5 var(--font-sans); }
.label :global(svg) { margin-right: 4px; fill: currentColor; }
:global([aria-selected="true"]) .label { background: var(--deep); color: white; }
:global([role="tab"]:focus-visible) .label { outline: 2px solid white; outline-offset: -6px; }

/* The ribbon runs down behind the beads. */
.passages {
  margin: 0;
  padding: 8px 0 14px;
  background: linear-gradient(var(--ribbon), var(--ribbon)) 43px 0 / 10px 100% no-repeat;
  list-style: none;
}

li {
  display: grid;
  grid-template-columns: 56px minmax(0, 1fr) 30%;
  align-items: center;
  gap: 8px 22px;
  margin: 0;
  padding: 10px 20px;
  font-size: 1.1rem;
  line-height: 1.45;
}

.marked { background: color-mix(in srgb, var(--ribbon) 16%, transparent); }
.plates { display: grid; gap: 8px; }
.plates :global(.scene) { border-radius: 10px; }
.ending p { color: var(--deep); font-size: 1.15em; font-style: italic; }

.bead {
  position: relative;
  display: grid;
  place-items: center;
  aspect-ratio: 1;
  border: 3px solid var(--ribbon);
  border-radius: 50%;
  background: white;
  color: var(--deep);
}

.bead :global(.thing-icon) { width: 76%; }

.bead small {
  position: absolute;
  right: -8px;
  bottom: -5px;
  width: 20px;
  border-radius: 50%;
  background: var(--deep);
  color: white;
  font: 600 11px/20px var(--font-sans);
  text-align: center;
}

/* Two numbers are too wide for the corner, and would hide the thing, so they hang below it. */
.bead .pair {
  right: auto;
  bottom: -10px;
  width: auto;
  padding: 0 6px;
  border-radius: 10px;
  line-height: 18px;
  white-space: nowrap;
}

@media (width < 720px) {
  .label b { font-size: 0.88rem; }
  .label small { font-size: 0.7rem; }
  .passages { background-position-x: 23px; }
  li { grid-template-columns: 40px minmax(0, 1fr); column-gap: 14px; padding: 8px; font-size: 1rem; }
  .plates { grid-column: 2; }
}
