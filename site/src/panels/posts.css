/* A transform or a z-index here would shut the × in, beneath the posts that come after it. */
.spot { position: absolute; aspect-ratio: 1 }

.post { position: absolute; inset: 0; min-height: 0; padding: 0; border-radius: 50%; background: none; cursor: default }
.post:focus-visible { outline: 3px solid #1f6fd6; outline-offset: -22% }
.post.is-free { cursor: pointer }
.post.has-door { cursor: grab; touch-action: none }

/* A stud in the floor marks each post where the chosen door would fit. It mustn't hide a faint door's number. */
.post.is-free:not(.is-tried) { background: radial-gradient(circle closest-side, #b8964a 11%, transparent 14%) }

/* A × is in the middle of a square and no wider than it, so it never covers the middle of a post. */
.remove {
  position: absolute;
  top: 0;
  left: 100%;
  translate: -50% -50%;
  z-index: 1;
  display: flex;
  align-items: center;
  justify-content: center;
  width: 1.4rem;
  height: 1.4rem;
  max-width: 100%;
  max-height: 100%;
  min-height: 0;
  padding: 0;
  border: 1px solid var(--brass);
  border-radius: 50%;
  background: var(--night);
  color: var(--cream);
  font-size: 0.8rem;
}

.remove:hover { background: var(--alarm) }
.spot:not(.current, :hover) :is(.remove, .tether) { visibility: hidden }

/* The line starts with a gap, which leaves the door's hub clear. */
.tether { display: none; position: absolute; inset: 0; width: 100%; height: 100%; overflow: visible; pointer-events: none }
.tether line { stroke: var(--old-brass); stroke-width: 0.05; stroke-dasharray: 0 0.2 99 }

/* A finger that's turning a door mustn't land on the button that removes it. */
@media (pointer: coarse) {
  .remove { top: calc(50% + var(--down) * 100%); left: calc(50% + var(--across) * 100%); width: 1.5rem; height: 1.5rem }
  .tether { display: block }

  /* A mouse would leave the post on its way there, so pointing at a door doesn't show it. */
  .spot:not(.current) :is(.remove, .tether) { visibility: hidden }
}
