.open-log { width: min(58rem, 100vw - 1.5rem); max-width: none; --code-max-height: 34vh }

dl { display: block; margin: 0; font-size: 0.85rem }
dt code { padding: 0; background: none; color: var(--primary-text) }
dd { margin: 0 0 0.45rem; color: var(--quiet) }

.alert { overflow-wrap: anywhere }
footer { display: flex; flex-wrap: wrap; gap: 0.5rem }
footer .end { margin-left: auto }
