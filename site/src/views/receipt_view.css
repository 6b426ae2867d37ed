.receipt { width: 100%; margin-top: 0.3rem; padding: 0.7rem 0.4rem; border: 1px solid var(--line); border-radius: 0.75rem; background: white; text-align: start }
h3 { padding-inline: 0.4rem }

ol { margin: 0.3rem 0 0; padding: 0; list-style: none }
li { display: flex; flex-wrap: wrap; align-items: center; gap: 0 0.5rem; margin: 0; padding: 0.25rem 0.4rem }
li + li { border-top: 1px dotted var(--line) }
li :global(.swap-line) { flex-wrap: wrap }
b { min-width: 4.4rem; font-weight: 400 }
.cost { margin-inline-start: auto; white-space: nowrap }

.costliest { background: #fdeae0 }
strong { flex-basis: 100%; color: var(--no); font-size: 0.85rem; text-align: end }

p { margin: 0; padding: 0.5rem 0.4rem 0; color: var(--faded) }
.foot { border-top: 1px dashed var(--faded) }
.in-all { color: var(--ink); font-weight: 700; text-align: end }
