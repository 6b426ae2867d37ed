.stars { width: 4.2em; height: 1.4em }
path { fill: var(--straw); stroke: #c9b78d; stroke-width: 1.2; stroke-linejoin: round }
.lit { fill: var(--gold); stroke: #b9770e }
