.walk {
  display: flex;
  flex-direction: column;
  border-radius: 14px;
  background: var(--cream);
  box-shadow: 0 12px 32px #0005;
  overflow: clip;
}

.stops { display: flex; flex: none; gap: 0; padding: 0 0.25rem; margin: 0 }

.stops :global([role="tab"]) {
  position: relative;
  display: grid;
  flex: 1 1 auto;
  justify-content: center;
  justify-items: center;
  gap: 0.15rem;
  height: auto;
  min-width: 0;
  padding: 0.6rem 0 0.4rem;
}

.marker {
  display: grid;
  place-items: center;
  width: 1.9rem;
  height: 1.9rem;
  border: 1.5px dashed #948e79;
  border-radius: 50%;
  transition: background-color 0.2s;
}

.marker.done { border: none; background: var(--leaf); color: white }
.name { font-size: 0.75rem }

.tree-panel, .stop {
  position: relative;
  display: flex;
  flex: 1;
  flex-direction: column;
  min-height: 0;
  margin: 0;
  padding: 0;
}

header {
  display: flex;
  align-items: center;
  justify-content: space-between;
  gap: 0.5rem;
  margin-top: -1px;
  padding: 0.1rem 1.25rem 0.5rem;
  background: var(--leaf);
  color: white;
}

h2 { margin: 0; font: 700 1.375rem / 1.25 var(--font-heading); outline: none }

.verdict {
  margin: 0;
  padding: 0.1rem 0.65rem;
  border: 1px solid transparent;
  border-radius: 1rem;
  color: var(--forest);
  font-size: 0.8125rem;
  font-weight: 600;
}

.verdict.unsurveyed { border: 1px dashed; color: white }
.verdict.drop { background: #cdeaa8 }
.verdict.guard { background: #f8de7e }
.verdict.lower { background: #ffb36b }
.verdict.under_wires { border-color: white; background: var(--red-ink); color: white }

.questions {
  display: grid;
  flex: 1;
  align-content: start;
  gap: 1.1rem;
  padding: 1rem 1.25rem 1.25rem;
}

.foot { position: sticky; bottom: 0; display: flex; flex-direction: column }

.unsaved {
  margin: 0;
  padding: 0.4rem 0.75rem;
  background: var(--red-ink);
  color: white;
  font-size: 0.8125rem;
}

footer {
  display: flex;
  align-items: center;
  gap: 0.15rem;
  padding: 0.6rem 0.75rem;
  border-top: 1px solid var(--edge);
  background: var(--cream);
}

footer button { flex: none; min-height: 2.75rem }

.left-to-do {
  flex: 1;
  margin: 0 0.5rem;
  color: var(--muted-foreground);
  font-size: 0.8125rem;
  line-height: 1.2;
  text-align: end;
}

/* Beside the sheet, the form stays in view and its questions scroll. walk.stet tests this too. */
@media (width >= 60rem) and (height >= 36rem) {
  .walk { position: sticky; top: 1rem; height: min(100dvh - 6rem, 58rem) }
  .stop { overflow-y: auto }
}

/* Given the height, the picture stays put too. */
@media (width >= 60rem) and (height >= 46rem) {
  .questions { overflow-y: auto }
}

@media (width < 30rem) {
  .name { font-size: 0.6875rem }
  header, .questions { padding-inline: 0.75rem }
  h2 { font-size: 1.125rem }

  /* It's the note that gives way. */
  .foot { max-height: 33dvh }
}

@media print {
  .walk { display: none }
}
