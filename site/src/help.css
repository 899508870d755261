.help {
  width: min(94vw, 36rem);
  max-width: none;
  border: 2px solid var(--ink);
  background: var(--paper);
}
h2 { outline: none; font: 700 1.7rem var(--font-heading) }
h3 { font: 700 1.2rem var(--font-heading) }
ol { display: grid; gap: 0.4rem; padding-left: 1.3rem }
