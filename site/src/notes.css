.notes {
  grid-area: notes;
  display: flex;
  flex-direction: column;
  width: 21.5rem;
  overflow-y: auto;
  border-inline-start: 1px solid var(--rule);
  line-height: 1.35;
}

section { padding: 0.75rem 1rem }
section + section { border-top: 1px solid var(--rule) }
h2 { margin: 0 0 0.4rem; font-size: 1.2rem }
ul { display: grid; gap: 0.4rem; margin: 0; padding: 0; list-style: none }
li, p { margin: 0 }

.outlook { flex: 1 0 auto }
.outlook li { padding-inline-start: 0.6rem; border-inline-start: 4px solid #cdbb97 }
.outlook .tone-good { border-color: #4a8539 }
.outlook .tone-bad { border-color: #d2601a }
.advice { margin-top: 0.75rem; padding: 0.6rem 0.75rem; border-radius: 0.6rem; background: #e4eecb }

.inspector { flex: none; min-height: 9.25rem; background: #fff1c7 }
.inspector dl { display: grid; grid-template-columns: repeat(4, 1fr); gap: 0; margin: 0 0 0.4rem }
.inspector dt { font-size: 0.75rem; color: var(--faded-ink) }
.inspector dd { margin: 0; font-weight: 700 }
.aphids { font-weight: 700; color: #096354 }
.rivals { display: flex; flex-wrap: wrap; column-gap: 0.6rem }

.colonies li { display: grid; grid-template-columns: 1.25rem 1fr auto; column-gap: 0.5rem }
.colonies small { grid-column: 2 / -1; font-size: 0.78rem; color: var(--faded-ink) }

@media (max-width: 56rem) {
  .notes { width: auto; border: 0 }
}
