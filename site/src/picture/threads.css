polyline, line { fill: none; stroke: var(--guest); stroke-linecap: round; stroke-linejoin: round }

/* The dots divide a cell evenly, so that they fall in the same places on every lap. */
.dotted-line { stroke-width: 9; stroke-dasharray: 0 25; opacity: 0.75 }

.thread { stroke-width: 7; transition: opacity 0.2s }
.faded { opacity: 0.18 }
.glowing { filter: brightness(1.35) drop-shadow(0 0 8px var(--guest)); transition: filter 1.2s 0.3s }
