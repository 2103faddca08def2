.toolbar {
  grid-area: toolbar;
  container-type: inline-size;
  display: grid;
  grid-template-columns: minmax(0, 1fr) auto;
  gap: 0.25rem 0.75rem;
  padding: 0.25rem 1rem 0.75rem;
}

/* Room for two lines, so that the picture stays still when the hint changes. */
.hint { grid-column: 1 / -1; align-content: center; min-height: 2lh; margin: 0; line-height: 1.25 }
.hint.refused { color: #b3260f; font-weight: 600 }

.tools { display: grid; grid-template-columns: repeat(9, minmax(0, 1fr)); gap: 0.375rem }

.tool {
  display: grid;
  justify-items: center;
  gap: 0;
  padding: 0.4rem 0;
  border: 1px solid var(--rule);
  border-radius: 0.6rem;
  background: #fffdf6;
  line-height: 1.3;
  white-space: nowrap;
}

.tool :global(svg) { width: 1.35rem; height: 1.35rem; color: #6b4c33 }
.tool small { font-size: 0.75rem; color: var(--faded-ink) }
.tool:hover { border-color: var(--faded-ink) }
.tool[aria-pressed="true"] { border-color: var(--ink); background: #ffe6a3; box-shadow: 0 0 0 1px var(--ink) }
.tool-leaves :global(svg) { color: #3d7d2c }
.tool-nectar :global(svg) { color: #b86e00 }
.tool-bud :global(svg) { color: #bd4068 }
.tool-shed :global(svg) { color: #0b7a68 }
.tool-prune :global(svg) { color: #b3260f }

.go { width: 9rem; height: auto; border-radius: 0.6rem; font-size: 1rem }

/* Nine in a row would be narrower than their prices. */
@container (max-width: 50rem) {
  .tools { grid-template-columns: repeat(5, minmax(0, 1fr)) }
  .tool { grid-template-columns: auto auto; place-content: center; align-items: center; column-gap: 0.25rem }
  .tool :global(svg) { width: 1.1rem; height: 1.1rem }
  .tool small { grid-column: 1 / -1 }
}

@container (max-width: 38rem) {
  .tools { gap: 0.2rem; font-size: 0.75rem }
}

@container (max-width: 22rem) {
  .tools { grid-template-columns: repeat(3, minmax(0, 1fr)) }
}

@media (max-width: 36rem) {
  .toolbar { grid-template-columns: minmax(0, 1fr); gap: 0.5rem; padding-inline: 0.5rem }
  .go { width: 100%; height: 2.75rem }
}
