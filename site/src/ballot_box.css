.ballot-box {
  display: flex;
  flex-direction: column;
  gap: 0.9rem;
  overflow-y: auto;
  padding: 1.1rem 1.2rem;
  border: 2px solid var(--ink);
  border-radius: 20px 12px 22px 14px / 12px 22px 14px 20px;
  background: var(--paper);
  box-shadow: 4px 5px 0 #2b272222;
}

hgroup p, dt {
  color: var(--faded-ink);
  font-size: 0.75rem;
  font-weight: 600;
  letter-spacing: 0.1em;
  text-transform: uppercase;
}

h2 { font: 700 1.7rem / 1.15 var(--font-heading) }

ol {
  display: grid;
  flex: 1;
  align-content: space-evenly;
  gap: 0.3rem;
  margin: 0;
  padding: 0;
  list-style: none;
}

li {
  display: grid;
  grid-template-columns: 3.2rem 1fr auto;
  align-items: end;
  gap: 0.2rem 0.6rem;
  margin: 0;
  font: 1.15rem var(--font-heading);
}

li svg { grid-row: span 2; align-self: center; width: 100% }
li b { font-size: 1.3rem; font-variant-numeric: lining-nums tabular-nums; line-height: 1 }
.unloved svg { opacity: 0.45; filter: grayscale(1) }

.track { grid-column: span 2; align-self: start; border-radius: 6px; background: #efe5cd }
.bar {
  height: 0.8rem;
  border-radius: 6px;
  box-shadow: inset 0 0 0 1.5px var(--ink);
  transition: width 0.4s;
}

dl {
  display: grid;
  grid-template-columns: repeat(3, 1fr);
  margin: 0;
  padding-top: 0.8rem;
  border-top: 1px dashed var(--rule);
  text-align: center;
}

dd { margin: 0; font: 700 1.9rem / 1.2 var(--font-heading); font-variant-numeric: lining-nums }

@media (height < 44rem) {
  .ballot-box { gap: 0.4rem; padding-block: 0.7rem }
  li { grid-template-columns: 2.4rem 1fr auto }
}

@media (width < 60rem) {
  .ballot-box { gap: 0.4rem; padding: 0.7rem 0.9rem }
  hgroup { display: flex; flex-wrap: wrap; align-items: baseline; justify-content: space-between }
  h2 { font-size: 1.25rem }
  ol { grid-template-columns: 1fr 1fr; gap: 0.1rem 1rem }
  li { grid-template-columns: 2.1rem 1fr auto; gap: 0.1rem 0.4rem; font-size: 0.95rem }
  li b { font-size: 1.05rem }
  .bar { height: 0.55rem }
  dl { padding-top: 0.4rem }
  dd { font-size: 1.4rem }
}
