.desk { max-width: 88rem; margin: auto; padding: 0 1.5rem 1.5rem; background: none }

header {
  display: flex;
  flex-wrap: wrap;
  align-items: center;
  justify-content: space-between;
  gap: 0.5rem 1rem;
  min-height: 5rem;
  padding-block: 0.6rem;
  color: var(--cream);
}

hgroup { display: block }
h1 { margin: 0; font-size: 1.75rem; line-height: 1.15 }
hgroup p { margin: 0; color: #bcd2bb; font-size: 0.875rem }

.toolbar { display: flex; gap: 0.4rem }

.toolbar button {
  min-height: 2.5rem;
  border: 1px solid #fff3;
  background: #ffffff12;
  color: var(--cream);
  outline-color: white;
}

.toolbar button:hover { background: #ffffff2b }

.alert { margin-bottom: 1rem; background: var(--cream) }

main {
  display: grid;
  grid-template-columns: minmax(0, 6fr) minmax(0, 7fr);
  gap: 1.75rem;
  align-items: start;
}

@media (width < 60rem) {
  .desk { max-width: 44rem; padding-inline: 0.5rem }
  header { padding-inline: 0.5rem }
  h1 { font-size: 1.5rem }
  main { grid-template-columns: minmax(0, 1fr) }
}

@media (width < 30rem) {
  .toolbar { flex: 1 0 100%; gap: 0.25rem }
  .toolbar button { flex: 1 1 auto; gap: 0.25rem; padding-inline: 0.2rem; font-size: 0.8125rem }
}

@media screen {
  .climbers-copy { display: none }
}

/* Only the sheet goes on paper, or a climber's copy in its place. */
@media print {
  .desk { max-width: none; padding: 0 }
  main { display: block }
  header, .alert, main:has(+ .climbers-copy) { display: none }
}
