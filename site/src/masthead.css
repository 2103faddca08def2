.masthead {
  grid-area: masthead;
  display: flex;
  flex-wrap: wrap;
  align-items: center;
  gap: 0.25rem 1rem;
  padding: 0.5rem 1.25rem;
  background: var(--ink);
  color: var(--paper);
}

.masthead h1 { margin: 0; font-size: 1.7rem; color: inherit }
.masthead h1 em, .sugar dd { color: var(--nectar) }

.figures { display: flex; gap: 2rem; margin: 0 auto }
.figures > div { min-width: 3.5rem }
.figures .season { min-width: 11rem }
.figures dt { font-size: 0.7rem; letter-spacing: 0.06em; text-transform: uppercase; color: #d5c3a4 }
.figures dd { margin: 0; font-size: 1.4rem; font-weight: 700; line-height: 1.2 }
.figures small { font-size: 0.9rem; font-weight: 400; color: #d5c3a4 }

.commands { display: flex; gap: 0.125rem }
.commands button { color: var(--paper) }
.commands button:hover { background: #55402d }

@media (max-width: 56rem) {
  .masthead { padding-inline: 0.75rem; justify-content: space-between }
  .masthead h1 { font-size: 1.25rem }
  .figures { order: 1; width: 100%; gap: 0; justify-content: space-between }
}
