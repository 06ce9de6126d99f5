.dates { margin-bottom: 0.5rem }
.warning { margin: 0 0 0.15rem; color: var(--undecided); font-size: 0.9rem; overflow-wrap: anywhere }

.shortest { display: flex; align-items: center; gap: 0.4rem; width: fit-content; margin: 0.3rem 0 0.6rem; font-size: 0.8rem }
.shortest input { width: 4.4rem; min-height: 0; height: 1.7rem; padding-inline: 0.45rem }

.onset { color: var(--primary-text); font-weight: 600 }

.label {
  padding: 0.15rem 0.55rem;
  border-radius: 1rem;
  background: color-mix(in srgb, var(--tone) 15%, transparent);
  color: var(--tone);
  font-size: 0.8rem;
  font-weight: 600;
}

.sensors { display: flex; flex-wrap: wrap; gap: 0 0.7rem }
.size, .lasted { white-space: nowrap }
.account { color: var(--quiet) }

footer { display: flex; flex-wrap: wrap; align-items: center; justify-content: space-between; gap: 0.5rem; margin-top: 0.7rem }
