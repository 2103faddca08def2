.ending { width: 32rem; background: var(--paper); text-align: center }
p { margin: 0 }
h2 { margin: 0; font-size: 3.25rem; line-height: 1.1; color: #2f6b2a }
.verdict { font: italic 1.2rem var(--font-heading) }

.crops { display: flex; align-items: end; gap: 0.25rem; margin: 1.25rem 0; padding: 0; list-style: none }
.crops li { flex: 1; margin: 0; font-size: 0.75rem; white-space: nowrap }
.crops div { border-radius: 4px 4px 0 0; background: #a07c54 }
.crops small { font-size: 0.68rem; color: var(--faded-ink) }

dl { display: grid; grid-template-columns: repeat(3, 1fr); gap: 0; margin: 0 }
dt { font-size: 0.8rem; color: var(--faded-ink) }
dd { margin: 0; font-size: 1.3rem; font-weight: 700 }
footer { display: flex; justify-content: center; gap: 0.5rem; margin-top: 1.25rem }
