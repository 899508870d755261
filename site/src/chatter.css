.bubble {
  position: absolute;
  width: max-content;
  max-width: min(19rem, 60cqw);
  margin: -8px 0 0;
  padding: 0.3rem 0.75rem;
  border: 2px solid var(--ink);
  border-radius: 14px;
  background: white;
  font: italic 1.02rem / 1.2 var(--font-heading);
  pointer-events: none;
  user-select: none;
  translate: calc(-1 * var(--tail)) -100%;
  transform-origin: var(--tail) 100%;
  animation: speak 0.18s ease-out;
}

.bubble::after {
  content: "";
  position: absolute;
  bottom: -7px;
  left: calc(var(--tail) - 6px);
  width: 12px;
  height: 12px;
  border: solid var(--ink);
  border-width: 0 2px 2px 0;
  background: white;
  rotate: 45deg;
}

.below { margin-top: 8px; translate: calc(-1 * var(--tail)) 0; transform-origin: var(--tail) 0 }
.below::after { top: -7px; rotate: 225deg }

@container (width < 30rem) { .bubble { padding: 0.15rem 0.5rem; font-size: 0.85rem } }

@keyframes speak { from { scale: 0.6; opacity: 0 } }
@media (prefers-reduced-motion: reduce) { .bubble { animation: none } }
