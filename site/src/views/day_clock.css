.clock { display: grid; grid-template-columns: 1fr auto; align-items: center; gap: 0.15rem; margin-top: 0.4rem }
p { grid-column: 1 / -1; margin: 0; color: var(--faded); font-size: 0.85rem }

.stars { width: 4.2em; height: 1.4em }
path { fill: var(--straw); stroke: #c9b78d; stroke-width: 1.2; stroke-linejoin: round }
.lit { fill: var(--gold); stroke: #b9770e }
