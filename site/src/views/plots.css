.caption {
  display: flex;
  flex-wrap: wrap;
  align-items: center;
  gap: 0.2rem 0.5rem;
  margin: 0.6rem 0 0.45rem;
  color: var(--quiet);
  font-size: 0.78rem;
}

h3 { margin: 0; color: var(--foreground); font-size: inherit }

/* These sit above the layer that takes the timeline's gestures. */
.choices { position: relative; z-index: 2; display: flex; flex-wrap: wrap; gap: 0.3rem; margin-left: auto }
.choices button { min-height: 1.5rem; height: auto; padding-block: 0; font-size: 0.75rem }

.plot { position: relative; background: var(--well) }
.disagreement { height: clamp(8rem, 19vh, 15rem) }
.position { height: clamp(5rem, 10vh, 9rem) }
.heading { height: 2.4rem }

svg { position: absolute; inset: 0; width: 100%; height: 100% }

path {
  fill: none;
  stroke: var(--ink);
  stroke-width: 1.4;
  stroke-linecap: round;
  stroke-linejoin: round;
  vector-effect: non-scaling-stroke;
}

.disputed { stroke: var(--undecided); stroke-width: 2 }
.heading path { stroke: var(--quiet) }

.tick, .tolerance { position: absolute; inset-inline: 0; font-size: 0.7rem; line-height: 1 }
.tick { border-top: 1px solid var(--rule); color: var(--quiet) }
.tick span { position: absolute; right: calc(100% + 0.5rem); translate: 0 -50% }
.tolerance { border-top: 1px dashed var(--outvoted); color: var(--outvoted) }
.tolerance span { position: absolute; bottom: 0.25rem; left: 0.4rem }
