.masthead { display: flex; flex-wrap: wrap; align-items: center; gap: 0.5rem; padding-block: 0.75rem }
.masthead select { flex: 1 1 8rem; width: auto; min-width: 0; max-width: 17rem }

h1 { display: flex; align-items: center; gap: 0.5rem; margin: 0 auto 0 0; font-size: 1rem }
h1 :global(svg) { flex: none; color: var(--primary-text) }

main { display: grid; gap: 0.85rem; grid-template-columns: minmax(0, 1fr) }
.summary, .details { grid-column: 1 / -1 }
.summary h2 { margin: 0; font-size: 1.35rem }
.summary p { margin: 0.1rem 0 0; color: var(--quiet); font-size: 0.9rem; overflow-wrap: anywhere }
.summary .brief-note { color: var(--undecided) }

.slack-note {
  display: block;
  margin-block: 0.2rem;
  color: var(--undecided);
  font-size: 0.9rem;
  text-align: start;
  white-space: normal;
  text-decoration: underline dotted;
  text-underline-offset: 0.2em;
}

.details { padding-top: 0.3rem }
.details :global([role=tabpanel]) { padding-top: 0.8rem }

.instant { display: grid; align-content: start; gap: 0.7rem; grid-template-columns: minmax(0, 1fr) }
.instant header { display: flex; align-items: center; gap: 0.6rem }
.instant h2 { font-size: 1.25rem }
.transport { display: flex; gap: 0.3rem; margin-left: auto }
figure { display: grid; gap: 0.3rem; margin: 0 }

@media screen and (width >= 64rem) {
  main { grid-template-columns: minmax(0, 1fr) clamp(21rem, 30vw, 32rem) }
}
