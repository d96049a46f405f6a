.marble { fill: var(--cream) }
.checks { fill: #ebe0c6 }
.wall { fill: var(--wall); fill-rule: evenodd }
.inlay { fill: none; stroke: var(--old-brass); stroke-width: 3 }
.inlay.faint { stroke-width: 1.5; opacity: 0.6 }
.skirting { fill: none; stroke: var(--old-brass); stroke-width: 8 }

.carpet { fill: #2b1e16 }
.carpet-edge { fill: none; stroke: var(--brass); stroke-width: 3 }

.room-floor { fill: var(--guest); stroke: var(--brass); stroke-width: 4 }
.room text { fill: white; font-size: 29px; font-weight: 700; text-anchor: middle }

.pot { fill: #1f3330; stroke: var(--old-brass); stroke-width: 5 }
.soil { fill: #3d2b1a }
.leaf { fill: #2f8049; stroke: #174428; stroke-width: 1.5 }
.leaf.pale { fill: #55a85c }

.tires { fill: #030a0a }
.coachwork { fill: #e9dcb9; stroke: var(--old-brass); stroke-width: 3 }
.trim { stroke: var(--old-brass); stroke-width: 3 }
.cabin { fill: #35231a }
.bench { fill: #6e4129 }
.windshield { fill: none; stroke: #6fb4c4; stroke-width: 9; stroke-linecap: round }
