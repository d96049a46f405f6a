.line { display: flex; align-items: center; gap: 0.6rem; width: 100%; padding: 0.4rem 0.5rem }
.line:hover { background: var(--wall) }

.hat {
  display: grid;
  flex: none;
  place-items: center;
  width: 1.6rem;
  height: 1.6rem;
  border: 2px solid white;
  border-radius: 50%;
  background: var(--guest);
  color: white;
  font-size: 0.8rem;
  font-weight: 700;
}
