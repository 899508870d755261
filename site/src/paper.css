.paper {
  position: relative;
  container-type: size;
  background: radial-gradient(var(--rule) 1px, transparent 1.4px) center / 24px 24px;
}

#paper {
  display: block;
  width: 100%;
  height: 100%;
  cursor: crosshair;
  touch-action: none;
  user-select: none;
}

/* The paper itself hears every pointer, so none is lost when the head that it pressed is cut off. */
#paper > :global(*) { pointer-events: none }

.blade {
  fill: none;
  stroke: var(--blood);
  stroke-width: 4px;
  stroke-linecap: round;
  vector-effect: non-scaling-stroke;
}
