fieldset {
  position: relative;
  display: block;
  min-width: 0;
  margin: 0;
  padding: 0;
  border: none;
  outline: none;
  scroll-margin: 1rem;
  container-type: inline-size;
}

legend { float: left; width: 100%; margin: 0 0 0.45rem; padding: 0; line-height: 1.35 }
fieldset:has([type="radio"]) legend { padding-right: 2.5rem }
legend small { display: inline-block; color: var(--muted-foreground); font-weight: 400 }
.prompt { margin-right: 0.4rem; font-size: 1rem; font-weight: 600 }

legend .cause {
  display: flex;
  align-items: center;
  gap: 0.3rem;
  color: var(--amber-ink);
  font-size: 0.8125rem;
}

.clear {
  position: absolute;
  top: 0;
  right: 0;
  color: var(--muted-foreground);
  font-size: 0.8125rem;
}

.choices {
  clear: both;
  display: grid;
  grid-template-columns: repeat(auto-fit, minmax(9rem, 1fr));
  gap: 0.45rem;
}

.choices:has(> :nth-child(4):last-child) { grid-template-columns: 1fr 1fr }

.choice {
  position: relative;
  display: flex;
  align-items: center;
  gap: 0.55rem;
  min-height: 2.875rem;
  padding: 0.4rem 0.7rem;
  border: 1.5px solid var(--edge);
  border-radius: var(--radius);
  background: white;
  font-weight: 400;
  line-height: 1.2;
  cursor: pointer;
}

.choice input { flex: none; margin: 0 }
.choice:hover { border-color: var(--leaf) }
.choice:has(:checked) { border-color: var(--leaf); background: var(--leaf-tint) }

.pictured { grid-template-columns: repeat(5, minmax(0, 1fr)) }

.pictured .choice {
  flex-direction: column;
  gap: 0.25rem;
  padding: 0.6rem 0.15rem 0.4rem;
  font-size: 0.8125rem;
  text-align: center;
}

.pictured input { position: absolute; top: 0.35rem; left: 0.35rem }
.pictured img { width: 3.75rem; height: 2.5rem }

/* Here the page scrolls, and a question has to come to rest above the form's sticky foot. */
@media (width < 60rem) or (height < 36rem) {
  fieldset, .choice, input { scroll-margin-bottom: 9rem }
}

@container (width < 28rem) {
  .choices:has(> :nth-child(3):last-child) { grid-template-columns: 1fr }
  .pictured { grid-template-columns: repeat(3, minmax(0, 1fr)) }

  .pictured .choice:first-child {
    grid-column: 1 / -1;
    flex-direction: row;
    justify-content: center;
    gap: 0.75rem;
    padding-top: 0.1rem;
  }
}

@media (prefers-reduced-motion: no-preference) {
  .follow-up { animation: unfold 0.25s ease-out }
}

@keyframes unfold {
  from { opacity: 0; translate: 0 -0.5rem }
}
