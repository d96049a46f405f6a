.bulletin {
  display: grid;
  align-content: center;
  justify-items: start;
  min-height: var(--toolbox-height);
  padding: 0.6rem 1rem;
  border: 1px solid var(--border);
  border-radius: 0.5rem;
  background: var(--panel);
  font-size: 0.95rem;
  line-height: 1.35;
}

.won { border-color: var(--brass); background: radial-gradient(circle at 100% 0, #e2b85733, var(--panel) 70%) }
h3 { color: var(--brass); font-size: 1.4rem; font-weight: 400 }
.button, .link { margin-top: 0.5rem }
