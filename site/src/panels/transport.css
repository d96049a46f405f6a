input { flex: 1 1 3rem; width: auto; min-width: 0; accent-color: var(--brass) }
.beat { min-width: 4.2rem; color: var(--faded); font-size: 0.9rem; text-align: right; white-space: nowrap }
.speed { width: 2.5rem; padding-inline: 0 }
