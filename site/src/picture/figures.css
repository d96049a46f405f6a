.body { transition: opacity 0.2s }
.tucked-up { opacity: 0 }
.shoe { fill: var(--ink) }
.suitcase { fill: #8a5a2b; stroke: #4a2f14; stroke-width: 2 }
.coat { fill: color-mix(in srgb, var(--guest) 70%, black) }
.hat { fill: var(--guest); stroke: white; stroke-width: 3 }
.walker text { fill: white; font-size: 23px; font-weight: 700; text-anchor: middle }

.door-circle { fill: #e2b85730; stroke: #b8964a; stroke-width: 3 }
.wings { stroke-linecap: round; stroke-linejoin: round }
.frame { stroke: #3b2c0e; stroke-width: 19 }
.brass { stroke: var(--brass); stroke-width: 14 }
.glass { stroke: #bfe9f2; stroke-width: 6 }
.hub { fill: var(--guest, var(--brass)); stroke: #3b2c0e; stroke-width: 3 }
.door text { fill: var(--ink); font-size: 23px; font-weight: 700; text-anchor: middle }
.door.is-turned text { fill: white }

/* A door is drawn afresh each time that the player turns it, and swings into its new place. */
@media (prefers-reduced-motion: no-preference) {
  .installed .wings { animation: swing-in 0.18s ease-out }
}

@keyframes swing-in {
  from { rotate: -90deg }
}
