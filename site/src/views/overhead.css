.overhead {
  display: block;
  width: 100%;
  border-radius: 8px;
  background: light-dark(#eaf3fb, #0a2038);
  font-size: 11px;
}

path { vector-effect: non-scaling-stroke }
.grid { fill: none; stroke: light-dark(#cfe0ef, #1b3b5c) }
.note, .compass { fill: var(--quiet) }
.scale { fill: none; stroke: var(--quiet) }

.platform { fill: light-dark(#dfe5ec, #182b41); stroke: light-dark(#97a6b8, #43607f) }

.hull { fill: light-dark(#fff, #2a435f); stroke: light-dark(#52657b, #8aa7c7); stroke-width: 1.3 }
.deck { fill: light-dark(#eef1f5, #21364e); stroke: light-dark(#bcc7d4, #476482) }
.undecided .hull { fill-opacity: 0.4; stroke: var(--undecided); stroke-dasharray: 5 3 }
.undecided .deck { display: none }

.step { stroke: var(--ink); stroke-dasharray: 2 3 }
.sensor-name { fill: var(--ink); paint-order: stroke; stroke: var(--well); stroke-width: 3px; stroke-linejoin: round; font-weight: 600 }
.pointer { stroke: var(--ink); opacity: 0.8 }
.mark { fill: var(--ink); stroke: var(--well) }
.halo { fill: none; stroke: var(--tone); stroke-width: 2 }

.reference { fill: var(--foreground) }
.leader { stroke: var(--quiet); opacity: 0.55 }
.lens { fill: var(--well); stroke: var(--quiet); stroke-width: 1.5 }
.ring { fill: var(--ink); fill-opacity: 0.1; stroke: var(--ink); stroke-opacity: 0.7 }
.ring:is(.tone-outvoted, .tone-disputed) { stroke: var(--tone); stroke-width: 1.5; stroke-opacity: 1 }
.trail { fill: none; stroke: var(--ink); stroke-linejoin: round; opacity: 0.35 }
