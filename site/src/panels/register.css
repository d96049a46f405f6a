.register { margin: 0; padding: 0; list-style: none; font-size: 0.95rem }
.register > li { margin: 0; border-bottom: 1px solid var(--border) }
.line { display: flex; align-items: center; gap: 0.6rem; width: 100%; padding: 0.4rem 0.5rem }

.hat {
  display: grid;
  flex: none;
  place-items: center;
  width: 1.6rem;
  height: 1.6rem;
  border: 2px solid white;
  border-radius: 50%;
  background: var(--guest);
  color: white;
  font-size: 0.8rem;
  font-weight: 700;
}

.whereabouts { margin-left: auto; color: var(--faded); white-space: nowrap }
.right { color: #8fe0a6 }
.wrong { color: #ffa79b }
