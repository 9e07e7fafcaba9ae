.tree-bar {
  display: flex;
  flex: none;
  flex-wrap: wrap;
  align-items: center;
  padding: 0 0.5rem;
  background: var(--leaf-tint);
}

.trees { display: flex; flex-wrap: wrap; gap: 0; margin: 0; border: none; box-shadow: none }
.trees :global([role="tab"]) { position: relative; flex: none; height: 2.75rem; padding: 0 0.2rem }

.tag {
  min-width: 2.35rem;
  padding: 0.15rem 0.25rem;
  border: 1.5px dashed #77715c;
  border-radius: 5px;
  color: var(--forest);
  font-size: 0.8125rem;
  font-weight: 600;
  text-align: center;
}

/* The tag takes a press anywhere on its tab. */
.tag::after { content: ""; position: absolute; inset: 0 }

.tag.done { border: 1.5px solid var(--leaf); background: var(--leaf); color: white }
.trees :global([aria-selected="true"]) .tag { outline: 3px solid var(--hi-vis) }

.buttons { display: flex; margin-left: auto }
.buttons button { gap: 0.25rem; min-height: 2.75rem; padding-inline: 0.4rem; font-size: 0.8125rem }
