/* A transform or a z-index here would shut a door's × in, beneath the posts that come after it. */
.spot { position: absolute; aspect-ratio: 1 }
