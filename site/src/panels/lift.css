nav { display: flex; flex-wrap: wrap; gap: 0.35rem }

a {
  display: grid;
  place-items: center;
  width: 2rem;
  height: 2rem;
  border: 1px solid var(--old-brass);
  border-radius: 50%;
  color: var(--cream);
  font-size: 0.85rem;
  text-decoration: none;
}

a:hover { background: var(--wall) }
a.solved { background: var(--brass); color: var(--ink); font-weight: 700 }
a[aria-current] { box-shadow: 0 0 0 2px var(--night), 0 0 0 4px var(--cream) }
