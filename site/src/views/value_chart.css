svg { display: block; width: 100%; max-width: 30rem; margin-inline: auto }
text { fill: var(--faded); font-size: 12px; font-weight: 600; text-anchor: middle }
.aside { font-size: 11px; font-style: italic; font-weight: 400 }

.yardstick { fill: #fbbf2d33 }
.baseline { stroke: var(--line) }
.cross { stroke: #a2957a; stroke-width: 1.6; stroke-linecap: round }
.open { fill: var(--open-bar) }
.faded { fill: var(--faded-bar) }
.yes { fill: var(--yes-bar) }
.no { fill: var(--no-bar) }
.truth { fill: var(--gold); stroke: var(--ink); stroke-width: 2 }
