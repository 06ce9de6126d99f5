.name { display: inline-flex; align-items: center; gap: 0.4em; max-width: 100%; white-space: nowrap }
.name span { overflow: hidden; text-overflow: ellipsis }
svg { flex: none; width: 0.8em; height: 0.8em; fill: var(--ink) }

/* Names may differ in any letter, so where they're the only clue they wrap, and are never cut. */
.name.whole { white-space: normal; overflow-wrap: anywhere }
.name.whole span { overflow: visible }
