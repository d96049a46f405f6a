.blueprint { fill: none; stroke: #0aa0c8; stroke-width: 9; stroke-linecap: round }
.blueprint path { stroke-dasharray: 6 14 }
.blueprint circle { stroke-width: 5 }

.thin-wings path { stroke: var(--guest); stroke-width: 6 }
.thin-wings .edge { stroke: white; stroke-width: 10 }
.thin-wings circle { fill: var(--guest); stroke: white; stroke-width: 2 }
.thin-wings text { fill: white; font-size: 17px; font-weight: 700; text-anchor: middle }

.parting { fill: var(--guest); fill-opacity: 0.2; stroke: var(--guest); stroke-width: 4 }

.dusk { fill: #071426; opacity: 0 }
.has-fallen { opacity: 0.88; transition: opacity 1.2s 0.3s }

.jam { fill: #e5402f55; stroke: var(--alarm); stroke-width: 6 }

.room-badge circle { fill: var(--cream); stroke: var(--ink); stroke-width: 2 }
.room-badge text { fill: var(--alarm); font-size: 21px; font-weight: 700; text-anchor: middle }
.room-badge.is-right text { fill: #0f7a38 }
.room-badge .chime { fill: none; stroke: var(--brass); opacity: 0 }

.halo { fill: none; stroke: var(--guest, var(--ink)); stroke-width: 7; stroke-dasharray: 16 10 }
.accusation rect { fill: var(--guest, var(--ink)); stroke: white; stroke-width: 3 }
.accusation text { fill: white; font-size: 25px; font-weight: 700; text-anchor: middle }

@media (prefers-reduced-motion: no-preference) {
  .chime { animation: chime 0.9s ease-out }
}

@keyframes chime {
  from { opacity: 1; scale: 1 }
  to { opacity: 0; scale: 7 }
}
