.picture { display: block; width: 100%; border-radius: 14px; box-shadow: var(--lift); }

.lock { fill: none; stroke-linejoin: round; }
/* The hair starts just after its ribbon, which hides the seam between two locks. */
.lock path:not(.ribbon) { stroke-dasharray: 0 0.8 9999; }
.ribbon { stroke: var(--ribbon); }
.silk { fill: var(--ribbon); }
.lock, .charm { cursor: pointer; }
.lock .ribbon { transition: stroke 300ms; }
.lock.dim .ribbon { stroke: color-mix(in srgb, var(--ribbon) 40%, #6b4128); }
.dim .silk { fill: color-mix(in srgb, var(--ribbon) 40%, #6b4128); }
.charm.dim { opacity: 0.35; }
.marked circle { stroke: var(--ink); }
.marked > :not(path) { scale: 1.35; }
.hands { transition: translate 500ms ease-in-out; }
.charm > *, .bow { animation: pop 600ms cubic-bezier(0.3, 1.6, 0.6, 1); }

@keyframes pop { from { scale: 0; } }
