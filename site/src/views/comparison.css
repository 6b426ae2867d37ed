svg { display: block; width: 100%; max-width: 30rem; margin-inline: auto }
text { fill: var(--faded); font-size: 11px; text-anchor: end }
path { stroke: var(--line) }

/* A strip that says nothing yet stays in the background. */
.unknown { opacity: 0.2 }
