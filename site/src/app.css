.masthead { display: flex; flex-wrap: wrap; align-items: center; gap: 0.5rem; padding-block: 0.75rem }
.masthead select { width: auto; max-width: 100% }

h1 { display: flex; align-items: center; gap: 0.5rem; margin: 0 auto 0 0; font-size: 1rem }
h1 :global(svg) { flex: none; color: var(--primary-text) }

main { display: grid; gap: 0.85rem; grid-template-columns: minmax(0, 1fr) }
