/* A transform or a z-index here would shut the × in, beneath the posts that come after it. */
.spot { position: absolute; aspect-ratio: 1 }

.post { position: absolute; inset: 0; min-height: 0; padding: 0; border-radius: 50%; background: none; cursor: default }
.post:focus-visible { outline: 3px solid #1f6fd6; outline-offset: -22% }
.post.is-free { cursor: pointer }
.post.has-door { cursor: grab; touch-action: none }

/* A stud in the floor marks each post where the chosen door would fit. It mustn't hide a faint door's number. */
.post.is-free:not(.is-tried) { background: radial-gradient(circle closest-side, #b8964a 11%, transparent 14%) }

.remove {
  position: absolute;
  top: 0;
  left: 100%;
  translate: -50% -50%;
  z-index: 1;
  display: flex;
  align-items: center;
  justify-content: center;
  width: 1.4rem;
  height: 1.4rem;
  min-height: 0;
  padding: 0;
  border: 1px solid var(--brass);
  border-radius: 50%;
  background: var(--night);
  color: var(--cream);
  font-size: 0.8rem;
}

.remove:hover { background: var(--alarm) }
.spot:not(.current, :hover) .remove { visibility: hidden }

/* A finger that's turning a door mustn't land on the button that removes it. */
@media (pointer: coarse) {
  .remove { translate: 0 -100% }
}
