.lanes { display: grid; gap: 3px; margin-top: 0.7rem }
.lane { position: relative; display: flex; min-height: 1.25rem; background: var(--well); font-size: 0.72rem }
.vote-lane { min-height: 1.5rem; margin-top: 3px; font-weight: 600 }

.lane-name, .cell, .caption { display: flex; align-items: center }
.cell, .caption, svg { position: absolute; inset-block: 0 }

/* A name that's too long for the gutter wraps, and its lane grows to hold it. */
.lane-name { width: var(--gutter); margin-left: calc(-1 * var(--gutter)); padding: 1px 0.3rem 1px 0; font-size: 0.78rem; line-height: 1.15 }

svg { left: 0; width: 100%; height: 100% }

.tone-agreed, .tone-unchecked { --strength: 22% }
.tone-outvoted { --strength: 58% }
.tone-disputed, .tone-undecided { --strength: 48% }

path, .legend li::before {
  --shade: color-mix(in srgb, var(--tone) var(--strength), var(--well));
  fill: var(--shade);
}

/* A cell or a caption that's too narrow for its words goes without them. */
.cell, .caption { container-type: inline-size; overflow: hidden; white-space: nowrap }
.cell { justify-content: center; border-right: 2px solid var(--surface) }
.caption { box-shadow: inset 2px 0 var(--tone), inset 0 -2px var(--tone); font-weight: 600 }
.caption.tone-silent { box-shadow: none; color: var(--quiet); font-weight: 400 }

/* Words that don't fit beside this strut wrap below it, which is out of sight. */
.caption { flex-wrap: wrap }
.caption::before { content: ""; width: 0.4rem; height: 100% }
.caption span { flex: none }

@container (width < 1.1rem) { .cell span { visibility: hidden } }

.legend { display: flex; flex-wrap: wrap; gap: 0 0.8rem; margin: 0; padding: 0; color: var(--quiet); font-size: 0.75rem }
.legend li { display: flex; align-items: center; gap: 0.3rem; margin: 0 }
.legend li::before { content: ""; width: 0.9rem; height: 0.6rem; border-radius: 2px; background: var(--shade) }
