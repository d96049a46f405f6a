.square { position: absolute; aspect-ratio: 1; min-height: 0; padding: 0; border-radius: 12%; background: none }
.square:focus-visible { outline: 3px solid #1f6fd6; outline-offset: -3px }

@media (hover: hover) {
  .square:hover { background: #e2b85755; box-shadow: inset 0 0 0 2px var(--brass) }
}
