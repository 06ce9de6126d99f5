/* The gutter holds the axes' numbers and the lanes' names. */
.timeline { --gutter: 5.6rem }
.charts { position: relative; margin: 0 0.6rem 0 var(--gutter) }

.time-axis { position: relative; height: 1.3rem; color: var(--quiet); font-size: 0.7rem }
.time-axis span { position: absolute; bottom: 0; translate: -50% }

@media (width < 40rem) {
  .timeline { --gutter: 4.2rem; padding-inline: 0.5rem }
  .time-axis span:nth-child(odd) { display: none }
}
