.shapes { display: grid; grid-template-columns: repeat(4, 1fr); gap: 0.5rem; min-height: var(--toolbox-height) }

.shape {
  display: grid;
  justify-items: center;
  align-content: center;
  gap: 0;
  padding: 0.6rem 0.25rem 0.45rem;
  border: 1px solid #2c524d;
  border-radius: 0.5rem;
  background: var(--panel);
  line-height: 1.3;
}

.shape:hover { border-color: var(--old-brass) }
.shape[aria-pressed=true] { border-color: var(--brass); background: var(--wall); box-shadow: 0 0 0 1px var(--brass) }
.shape svg { width: 3rem; height: 3rem; margin-bottom: 0.3rem }
.shape circle { fill: var(--cream) }
.shape path { stroke: #3b2c0e; stroke-width: 5px; stroke-linecap: round; vector-effect: non-scaling-stroke }
.shape .hub { fill: var(--old-brass) }
.shape small { color: var(--faded) }
.used-up svg { opacity: 0.4 }

.advice { flex: 1 1 12rem; color: var(--faded); font-size: 0.9rem; line-height: 1.25 }
.complaint { color: #ffa79b }

.job { padding: 0 }
.furnishings { min-height: var(--toolbox-height); color: var(--faded) }

@media (max-width: 56rem) {
  .advice { order: -1; flex-basis: 100%; min-height: 2.5em }
  .hint { margin-left: auto }
}
