/* The least height keeps the list below from jumping about as the instant moves. */
.verdict {
  min-height: 4.7rem;
  padding: 0.5rem 0.75rem;
  border-radius: 8px;
  background: color-mix(in srgb, var(--tone) 13%, transparent);
}

h3 { margin: 0; color: var(--tone); font-size: 0.98rem; overflow-wrap: anywhere }
p { margin: 0.1rem 0 0; font-size: 0.82rem; line-height: 1.35 }

.sources { margin: 0; padding: 0; list-style: none; font-size: 0.83rem }
li { display: flex; align-items: center; gap: 0.6rem; margin: 0; padding-block: 0.28rem }
li + li { border-top: 1px solid var(--rule) }

.source { flex: none; width: 4rem; color: var(--quiet); font-size: 0.75rem; line-height: 1.2 }
.source small { display: block; color: var(--foreground); font-size: inherit }

.members { flex: 1; min-width: 0 }
.member { display: grid; grid-template-columns: minmax(3rem, 1fr) auto 4.7rem; align-items: center; gap: 0.5rem }
.who { display: flex; flex-wrap: wrap; align-items: center; justify-content: space-between; gap: 0 0.5rem }
.member small { color: var(--quiet); font-size: 0.7rem }
strong { grid-column: 3; color: var(--tone); font-weight: 600; text-align: right }
.refused { grid-column: 2 / -1; white-space: nowrap }
