nav { display: flex; flex-wrap: wrap; gap: 0.35rem }

a {
  display: grid;
  place-items: center;
  width: 2rem;
  height: 2rem;
  border: 1px solid var(--old-brass);
  border-radius: 50%;
  color: var(--cream);
  font-size: 0.85rem;
  text-decoration: none;
}

a:hover { background: var(--wall) }
a.solved { background: var(--brass); color: var(--ink); font-weight: 700 }
a[aria-current] { box-shadow: 0 0 0 2px var(--night), 0 0 0 4px var(--cream) }

@media (max-width: 56rem) {
  nav { order: 1; flex-wrap: nowrap; justify-content: space-between; gap: 2px; width: 100% }
  a { flex: 0 1 2rem; min-width: 0; height: auto; aspect-ratio: 1; font-size: 0.75rem }
  a[aria-current] { box-shadow: 0 0 0 2px var(--cream) }
}
