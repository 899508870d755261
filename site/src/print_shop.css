.print-shop {
  width: min(94vw, max(34rem, (100dvh - 12.5rem) * 7 / 6 + 2.5rem));
  max-width: none;
  padding: 1.25rem;
  background: var(--desk);
}
.print-shop :global(#poster) {
  display: block;
  width: 100%;
  height: auto;
  box-shadow: 0 3px 14px #2b272244;
}

.counter { display: flex; flex-wrap: wrap; align-items: end; gap: 0.5rem; margin-top: 1rem }
.counter label { flex: 1 1 14rem }
