.news { display: flex; flex-direction: column; min-height: 0 }

.note {
  max-height: 7rem;
  padding: 0.4rem 1.25rem;
  border-top: 1px solid var(--edge);
  background: var(--paper);
  outline-offset: -2px;
  overflow-y: auto;
}

p {
  display: grid;
  grid-template-columns: 4.25rem 1fr;
  margin: 0;
  font-size: 0.8125rem;
  line-height: 1.4;
}

.added b { color: var(--leaf) }
.removed b { color: var(--red-ink) }
.kept b { color: var(--carbon) }

@media (width < 30rem) {
  .note { padding-inline: 0.75rem }
}
