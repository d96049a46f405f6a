.house-rules { font-size: 0.9rem }
h3 { font-family: inherit; font-weight: 400 }
ul { display: grid; gap: 0.35rem; margin: 0.5rem 0; padding-left: 1.1rem; color: var(--faded); line-height: 1.35 }
li { margin: 0 }
li::marker { color: var(--old-brass) }

.handbook { width: 60rem; max-width: calc(100vw - 1.5rem); border: 1px solid var(--old-brass); background: var(--panel) }
.top { display: flex; align-items: center; justify-content: space-between }
h2 { color: var(--brass); font-size: 1.7rem; font-weight: 400 }

.lessons { display: grid; grid-template-columns: repeat(auto-fit, minmax(8.5rem, 1fr)); gap: 1rem }
figure { margin: 0 }
figure :global(svg) { border: 3px solid var(--old-brass); border-radius: 0.4rem }
figcaption { margin-top: 0.4rem; color: var(--faded); font-size: 0.9rem; line-height: 1.35 }
figcaption b { color: var(--cream); font-size: 1rem }

.small-print { display: grid; grid-template-columns: repeat(auto-fit, minmax(16rem, 1fr)); gap: 1rem 2rem; font-size: 0.9rem }
.post-keys { margin: 0.5rem 0; color: var(--faded); line-height: 1.35 }
