@import "stet/look";

@palette { color: #2f7256; gray: warm }

:root {
  --ink: #2b2722;
  --paper: #fbf5e6;
  --desk: #eadfc6;
  --rule: #d9cba9;
  --faded-ink: #665c4b;
  --blood: #b8362c;
  --highlighter: #ffdf5e;
  --font-heading: "Iowan Old Style", "Palatino Linotype", Palatino, Georgia, "Liberation Serif", serif;
  --radius: 10px;
}

html, body { background: var(--desk) }

.app {
  display: grid;
  grid-template: auto minmax(0, 1fr) / minmax(0, 1fr);
  gap: 0.75rem;
  height: 100dvh;
  min-height: 34rem;
  padding: 0.75rem 1.25rem 1.25rem;
  background: var(--desk);
  color: var(--ink);
}

.app > header { display: flex; flex-wrap: wrap; align-items: center; gap: 0.5rem }
.app > header hgroup {
  display: flex;
  flex-wrap: wrap;
  align-items: baseline;
  gap: 0 1rem;
  margin-right: auto;
}
.app > header p { color: var(--faded-ink); font: italic 1.1rem var(--font-heading) }
h1 { font-size: 2.1rem; letter-spacing: -0.02em }

.actions { display: flex; gap: 0.5rem }
.actions button, .collection { border: 2px solid var(--ink); font-weight: 600 }
.actions button:not(.primary, :hover), .collection:not(:hover) { background: var(--paper) }

main { display: grid; grid-template: minmax(0, 1fr) / minmax(0, 1fr) 19rem; gap: 1.25rem }

.sheet {
  display: grid;
  grid-template: auto minmax(0, 1fr) auto / minmax(0, 1fr);
  overflow: hidden;
  border: 2px solid var(--ink);
  border-radius: 14px 22px 12px 20px / 20px 12px 22px 14px;
  background: var(--paper);
  box-shadow: 4px 5px 0 #2b272222;
}

.tools {
  display: flex;
  flex-wrap: wrap;
  align-items: center;
  gap: 0.5rem 1.25rem;
  padding: 0.6rem 0.8rem;
  border-bottom: 1px dashed var(--rule);
}

.history { display: flex; margin-left: auto }
.copies { display: flex; align-items: center; gap: 0.5rem; color: var(--faded-ink) }
.tools .segmented { background: var(--desk) }
.tools .segmented [aria-pressed="true"] { background: var(--ink); color: var(--paper) }

/* It has a fixed height, so that the paper doesn't jump when the words change. */
.news {
  display: grid;
  place-content: center;
  height: 3.4rem;
  padding: 0 1rem;
  border-top: 1px dashed var(--rule);
  font: italic 1.15rem / 1.2 var(--font-heading);
  text-align: center;
}

.news.alarming { background: #fbe3d3; color: #8f2419 }

dialog.confirm { border: 2px solid var(--ink); background: var(--paper) }
dialog.confirm h2 { font: 700 1.4rem var(--font-heading); overflow-wrap: anywhere }

@media (width < 76rem) { .app > header p { display: none } }

/* On a narrow screen, the vote goes under the paper. */
@media (width < 60rem) {
  .app { height: auto; min-height: 100dvh; gap: 0.5rem; padding: 0.5rem 0.6rem 1rem }
  main { grid-template: max(30rem, 100svh - 16rem) auto / minmax(0, 1fr); gap: 0.7rem }
}

@media (width < 42rem) {
  h1 { font-size: 1.6rem }
  .actions { width: 100%; gap: 0.35rem }
  .actions button { flex: 1; padding-inline: 0.3rem; font-size: 0.85rem }
  .collection { padding-inline: 0.5rem; font-size: 0.85rem }
  .actions svg, .collection svg, .tools .segmented svg { display: none }
  .tools { gap: 0.2rem 0.5rem; padding: 0.4rem 0.5rem }
  .copies { margin-left: auto }
  .news { height: 3.8rem; padding: 0 0.6rem; font-size: 0.98rem }
}

/* Three labels in a row may each need two lines. */
@media (width < 22.5rem) { .actions button { line-height: 1.1; white-space: normal } }
