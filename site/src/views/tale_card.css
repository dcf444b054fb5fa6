.tales {
  --gap: 14px;
  --step-x: calc(100% + var(--gap));
  --step-y: 0px;
  display: grid;
  grid-template-columns: repeat(3, minmax(0, 1fr));
  gap: var(--gap);
  outline: none;
}

.tale {
  position: relative;
  overflow: hidden;
  border-radius: 14px;
  background: var(--paper);
  box-shadow: var(--lift);
}

.tale[data-place="middle"] { box-shadow: 0 0 0 3px var(--ribbon), var(--lift); }

.place {
  display: flex;
  justify-content: space-between;
  align-items: center;
  padding: 4px 12px;
  background: var(--deep);
  color: white;
  font: 600 0.8rem/1.5 var(--font-sans);
}

.place span { display: flex; align-items: center; gap: 6px; }
.place small { color: inherit; font: italic 0.8rem var(--font-sans); }

h2 { padding: 9px 12px 2px; color: var(--deep); font-size: 1.25rem; }

.needs { padding: 0 12px 8px; }
.need { margin-block: 2px; font-weight: 700; }
.need strong { padding: 1px 10px 2px; border-radius: 1em; background: var(--deep); color: white; }
.need :global(svg) { margin-right: 5px; fill: currentColor; }
.later { color: var(--faded); font: 0.8rem/1.6 var(--font-sans); }

.things {
  display: grid;
  grid-template-columns: repeat(auto-fill, minmax(128px, 1fr));
  gap: 6px;
  margin: 0;
  padding: 8px;
  background: var(--wash);
  list-style: none;
}

.things li { margin: 0; }

.thing {
  position: relative;
  display: grid;
  grid-template-columns: 40px minmax(0, 1fr);
  align-content: center;
  gap: 0 3px;
  width: 100%;
  height: 100%;
  padding: 5px 2px 5px 3px;
  border: 1px solid var(--ribbon);
  border-radius: 10px;
  background: white;
  box-shadow: 0 2px 0 var(--ribbon);
  color: var(--ink);
  text-align: left;
  white-space: normal;
  cursor: pointer;
  transition: translate 120ms, box-shadow 120ms;
}

.thing:enabled:hover { translate: 0 -2px; box-shadow: 0 4px 0 var(--ribbon); }
.hinted { outline: 3px solid var(--berry); animation: beckon 700ms 2; }
.thing:disabled { border-color: transparent; background: none; box-shadow: none; opacity: 1; cursor: default; }

.thing :global(svg) { grid-row: span 2; width: 40px; height: 40px; }
.noun { grid-column: 2; padding-left: 2px; font: 700 0.95rem/1.2 var(--font-heading); }
.qualities { grid-column: 2; color: var(--faded); font: 0.72rem/1.5 var(--font-sans); word-spacing: -2px; }
.quality { padding: 1px 2px; border-radius: 5px; }
.wanted { padding-inline: 3px; background: var(--deep); color: white; }

.missed {
  position: absolute;
  top: -5px;
  left: -3px;
  width: 17px;
  border-radius: 50%;
  background: var(--berry);
  color: white;
  font: 700 12px/17px var(--font-sans);
  text-align: center;
}

.legend { color: var(--faded); font: 0.8rem/1.5 var(--font-sans); text-align: center; }
.legend .missed { position: static; display: inline-block; }

.latest { padding: 10px 12px 14px; font-size: 0.97rem; line-height: 1.38; }

/* The cards are already in their new places, and slide there from their old ones. */
[data-crossing="left"] { --from: -1; }
[data-crossing="right"] { --from: 1; }
[data-crossing] [data-place="middle"] { z-index: 1; animation: pass-over 600ms ease-in-out; }

[data-crossing="left"] [data-place="left"],
[data-crossing="right"] [data-place="right"] { animation: pass-under 600ms ease-in-out; }

@keyframes beckon { 25% { rotate: -3deg; } 75% { rotate: 3deg; } }

@keyframes pass-over {
  from { translate: calc(var(--from) * var(--step-x)) calc(var(--from) * var(--step-y)); }
  50% { scale: 1.04; rotate: calc(var(--from) * -3deg); box-shadow: 0 24px 40px #3b241566; }
}

@keyframes pass-under {
  from { translate: calc(var(--from) * var(--step-x) * -1) calc(var(--from) * var(--step-y) * -1); }
  50% { scale: 0.92; filter: brightness(0.85); }
}

@media (width >= 720px) {
  .news { position: absolute; top: 0; width: 1px; height: 1px; overflow: hidden; clip-path: inset(50%); }
}

/* A phone keeps all three tales in view, and tells their passages underneath. */
@media (width < 720px) {
  .tales { --gap: 6px; }
  .tale { border-radius: 10px; background: var(--wash); }
  .tale[data-place="middle"] { box-shadow: 0 0 0 2px var(--ribbon); }
  .place { flex-direction: column; justify-content: center; min-height: 38px; padding: 0; }
  .place small { font-size: min(0.7rem, 3.1vw); }
  h2 { min-height: calc(2lh + 6px); padding: 6px 6px 0; font-size: min(1rem, 4.3vw); line-height: 1.05; }
  .needs { padding: 2px 6px 0; font-size: 0.8rem; line-height: 1.2; }
  .plight { min-height: 3lh; }
  .need strong { display: block; margin-top: 2px; padding-inline: 0; font-size: 1rem; text-align: center; }
  .later { min-height: 2lh; font-size: 0.7rem; line-height: 1.25; }
  .things { grid-template-columns: minmax(0, 1fr); gap: 5px; padding: 4px 3px 6px; }
  .thing { grid-template-columns: 26px minmax(0, 1fr); column-gap: 0; padding-inline: 2px 0; }
  .thing :global(svg) { width: 26px; height: 32px; }
  .noun { font-size: min(0.8rem, 3.5vw); }
  .qualities { font-size: 0.65rem; }
  .quality { padding-inline: 1.5px; }
  .latest { display: none; }
  .news { display: grid; gap: 8px; font-size: 0.95rem; }
  .news div { padding: 8px 12px; border-left: 5px solid var(--ribbon); border-radius: 10px; background: var(--paper); }
  .legend { order: 1; }
}
