.forecast { font-size: 0.95rem }
label { width: fit-content }
h3 { margin-block: 0.3rem; color: var(--brass); font-size: 1.15rem; font-weight: 400; line-height: 1.3 }
ul { margin: 0; padding: 0; list-style: none }
li { margin: 0; border-bottom: 1px solid var(--border) }
li .prospect { min-height: 0; padding-block: 0.2rem; border-radius: 0 }
.prospect[aria-pressed=true] { background: var(--wall); box-shadow: inset 4px 0 var(--guest) }

.fate { margin-left: auto; color: var(--wrong); white-space: nowrap }
.right { color: var(--right) }
.undecided, .untried { color: var(--faded) }

/* There's room for the longest sentence, so that nothing below it moves. */
.sentence { min-height: 2.7em; margin-top: 0.4rem; line-height: 1.35 }

@media (pointer: coarse) {
  li .prospect { padding-block: 0.35rem }
}
