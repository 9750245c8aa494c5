.stand { display: block; width: 100% }
.trunk { fill: light-dark(#b3a48d, #8a8070) }

/* The rows at the back fade into the haze. */
.crown { fill: color-mix(in oklab, var(--side) var(--strength), var(--card)) }
.depth-0 { --strength: 45% }
.depth-1 { --strength: 62% }
.depth-2 { --strength: 80% }
.depth-3 { --strength: 100% }
