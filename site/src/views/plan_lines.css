b { color: var(--ink) }
b.yes { color: var(--yes) }
b.no { color: var(--no) }

.outcome :global(svg) { display: inline-block; vertical-align: bottom }
