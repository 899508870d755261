.flung { animation: fling 1.1s linear forwards }
.severed { animation: fall 1.1s cubic-bezier(0.35, -0.55, 0.8, 0.45) forwards }
.leftward { --way: -1 }

.spark {
  stroke: var(--blood);
  stroke-width: 4;
  stroke-linecap: round;
  animation: spark 0.35s ease-out forwards;
}

@keyframes fling { to { translate: calc(var(--way, 1) * 130px) 0 } }
@keyframes fall {
  75% { opacity: 1 }
  to { opacity: 0; translate: 0 520px; rotate: calc(var(--way, 1) * 400deg) }
}
@keyframes spark { from { scale: 0.5 } to { scale: 1.4; opacity: 0 } }

@media (prefers-reduced-motion: reduce) { .flung, .spark { display: none } }
