.gallery {
  display: flex;
  flex-direction: column;
  gap: 0;
  width: min(96vw, 66rem);
  max-width: none;
  height: min(92dvh, 50rem);
  max-height: none;
  padding: 0;
  border: 2px solid var(--ink);
  background: var(--desk);
}

header {
  display: flex;
  flex-wrap: wrap;
  align-items: center;
  gap: 0.25rem 0.5rem;
  margin: 0;
  padding: 0.9rem 1rem 0.4rem;
}
hgroup { display: flex; align-items: baseline; gap: 0.75rem; margin-right: auto }
h2 { font: 700 1.7rem var(--font-heading) }
p { color: var(--faded-ink); font: italic 1.05rem / 1.25 var(--font-heading) }

.notice { width: 100%; min-height: 1.25em; color: var(--ink) }
.notice.alarming { color: #8f2419 }

.shelf { flex: 1; margin: 0; padding: 0.3rem 1rem 1rem; overflow-y: auto; outline: none }
.bare { max-width: 26rem; margin: 18dvh auto 0; font-size: 1.2rem; text-align: center }

ul {
  display: grid;
  grid-template-columns: repeat(auto-fill, minmax(min(17rem, 100%), 1fr));
  gap: 0.8rem;
  padding: 0;
  list-style: none;
}

.specimen {
  display: flex;
  flex-direction: column;
  gap: 0.2rem;
  margin: 0;
  padding: 0.7rem;
  border: 2px solid var(--ink);
  border-radius: 10px 16px 9px 14px / 14px 9px 16px 10px;
  background: var(--paper);
}

.picture { width: 100%; height: 11rem }
.lost { display: grid; place-content: center; color: var(--faded-ink); font-size: 3rem }
h3 { font: 700 1.2rem / 1.2 var(--font-heading); overflow-wrap: anywhere }
.specimen > * { margin: 0 }

.choices { display: flex; flex-wrap: wrap; align-items: end; gap: 0.3rem; flex: 1; padding-top: 0.3rem }
.choices button { padding-inline: 0.5rem }
.let-go { margin-left: auto; color: #8f2419 }

@media (width < 42rem) {
  hgroup { flex-direction: column; gap: 0 }
  h2 { font-size: 1.35rem }
  header :global(svg) { display: none }
}
