.register { margin: 0; padding: 0; list-style: none; font-size: 0.95rem }
.register > li { margin: 0; border-bottom: 1px solid var(--border) }

.whereabouts { margin-left: auto; color: var(--faded); white-space: nowrap }
.right { color: var(--right) }
.wrong { color: var(--wrong) }

.picked-out { background: var(--panel); box-shadow: inset 3px 0 var(--guest) }
.entry:hover { background: var(--wall) }
.blame, .sentence { padding: 0.1rem 0.6rem 0.5rem 0.75rem; line-height: 1.35 }
.sentence { color: var(--faded) }

.story { max-height: 8.5rem; margin: 0; padding: 0 0 0.3rem 3px; overflow-y: auto; list-style: none }
.story li { margin: 0 }

.entry {
  display: grid;
  grid-template-columns: 1.9rem 1fr;
  gap: 0.6rem;
  width: 100%;
  min-height: 0;
  padding: 0.15rem 0.4rem 0.15rem 0;
  color: var(--faded);
  font-size: 0.85rem;
  line-height: 1.3;
  text-align: left;
  white-space: normal;
}

.entry .number { color: var(--brass); text-align: right }
.entry[aria-current] { color: white }
