/* The gutter holds the axes' numbers and the lanes' names. */
.timeline { --gutter: 5.6rem }
.timeline.long-names { --gutter: 9.5rem }
.charts, .overview { position: relative; margin: 0 0.6rem 0 var(--gutter) }

/* The cursor and the trusted minute start below the first caption, which wraps on a phone. */
.layers { position: relative }

.toolbar, footer { display: flex; flex-wrap: wrap; align-items: center; gap: 0.35rem }
.in-view { margin-left: 0.4rem }
footer { justify-content: space-between; margin-top: 0.6rem }

.time-axis { position: relative; height: 1.4rem; color: var(--quiet); font-size: 0.7rem }
.time-axis span { position: absolute; bottom: 0; translate: -50% }

.scrubber { position: absolute; inset: 0 0 1.4rem; cursor: col-resize; touch-action: pan-y; user-select: none }

.minute {
  position: absolute;
  inset-block: 0 1.4rem;
  border-inline: 1px dashed var(--primary-text);
  background: color-mix(in srgb, var(--primary-text) 7%, transparent);
  color: var(--primary-text);
  font-size: 0.7rem;
}

.minute span { position: absolute; top: 0.1rem; left: 0.5rem; white-space: nowrap }
.minute.late span { left: auto; right: 0.5rem }

.cursor {
  position: absolute;
  inset-block: 0;
  outline: 1px solid color-mix(in srgb, var(--foreground) 60%, transparent);
  background: color-mix(in srgb, var(--foreground) 7%, transparent);
  pointer-events: none;
}

.cursor::before {
  content: "";
  position: absolute;
  left: calc(50% - 5px);
  border: 5px solid transparent;
  border-top: 7px solid var(--foreground);
}

.overview { margin-top: 0.45rem }
.overview-name { position: absolute; right: 100%; width: var(--gutter); color: var(--quiet); font-size: 0.78rem }
.strip { position: relative; height: 1.2rem; padding-block: 0.3rem; cursor: grab; touch-action: pan-y; user-select: none }
.strip svg { display: block; width: 100%; height: 100% }
.strip path { fill: var(--tone); opacity: 0.7 }
.strip :is(.tone-agreed, .tone-unchecked) { opacity: 0.25 }

.frame {
  position: absolute;
  inset-block: 0;
  min-width: 4px;
  border: 1.5px solid var(--primary-text);
  border-radius: 4px;
  background: color-mix(in srgb, var(--primary-text) 10%, transparent);
}

@media (width < 40rem) {
  .timeline { --gutter: 4.9rem; padding-inline: 0.5rem }
  .timeline.long-names { --gutter: 6rem }
  .time-axis span:nth-child(odd) { display: none }
}
