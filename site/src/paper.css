.paper {
  position: relative;
  overflow: hidden;
  container-type: size;
  background: radial-gradient(var(--rule) 1px, transparent 1.4px) center / 24px 24px;
}

.paper :global(button) { border: 1px solid var(--rule); background: var(--paper) }
.paper :global(button:hover) { background: var(--desk) }

#paper {
  display: block;
  width: 100%;
  height: 100%;
  touch-action: none;
  user-select: none;
}

.with-pen { cursor: url(/pen.svg) 3 29, crosshair }
.with-sword { cursor: url(/sword.svg) 3 3, crosshair }

/* The paper itself hears every pointer, so none is lost when the head that it pressed is cut off. */
#paper > :global(*) { pointer-events: none }

.blade {
  fill: none;
  stroke: var(--blood);
  stroke-width: 4px;
  stroke-linecap: round;
  vector-effect: non-scaling-stroke;
}

.wet-ink {
  fill: none;
  stroke: var(--ink);
  stroke-width: 4;
  stroke-linecap: round;
  stroke-linejoin: round;
}

.guide path {
  fill: none;
  stroke: #b5a580;
  stroke-width: 3;
  stroke-linecap: round;
  stroke-dasharray: 3 11;
}
.guide text { fill: var(--faded-ink); font: italic 21px var(--font-heading); text-anchor: middle }

.target { fill: none; stroke: var(--blood); stroke-width: 2.5; stroke-dasharray: 7 7 }
.sprouting { fill: #ffdf5e66; stroke: var(--blood); stroke-width: 4 }
.nib { fill: var(--highlighter); stroke: var(--ink); stroke-width: 2.5 }

#paper :global(.skin) { transition: fill 0.5s }
#paper :global(.golden .skin) { fill: #f3bd3c; transition: none }
#paper:focus:not(:focus-visible) { outline: none }
#paper:focus-visible { outline-offset: -4px }

@media (prefers-reduced-motion: no-preference) {
  .lively :global(.head use) { animation: nod 2.3s ease-in-out infinite alternate }
  .lively :global(.head:nth-child(2n) use) { animation-duration: 1.7s; animation-delay: -1s }
  .lively :global(.head:nth-child(3n) use) { animation-direction: alternate-reverse }
  #paper :global(.scared) { scale: 1.15; animation: tremble 0.09s infinite alternate }
}

@keyframes nod { from { rotate: -7deg } to { rotate: 7deg } }
@keyframes tremble { from { rotate: -3deg } to { rotate: 3deg } }
