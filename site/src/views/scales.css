.scales { width: 100%; max-width: 30rem; max-height: max(7.75rem, 100dvh - 37.5rem); margin: auto auto 0; overflow: visible; --tilt: 0deg }
.lean-left { --tilt: -5deg }
.lean-right { --tilt: 5deg }
.lean-unsure { --sway: 2deg }
.lean-left_or_level { --tilt: -2.5deg; --sway: 2.5deg }

/* The pans turn back by as much as the beam turns, so they hang straight. */
.beam { --way: 1 }
.pan { --way: -1 }
.beam, .pan { rotate: calc(var(--way) * var(--tilt)); transition: rotate 0.5s }
:is(.lean-unsure, .lean-left_or_level) :is(.beam, .pan) { animation: waver 3s linear infinite }

.stand { fill: #a8703f }
.pole { fill: none; stroke: #7a4423; stroke-width: 6; stroke-linecap: round }
.pivot { fill: var(--gold); stroke: #7a4423; stroke-width: 2.5 }
.cords { fill: none; stroke: #bfa676; stroke-width: 1.5 }
.wicker { fill: #e2b56b; stroke: #a87832; stroke-width: 2; stroke-linejoin: round }
.weave { stroke: #b98a42; stroke-width: 3; stroke-dasharray: 8 6 }
text { fill: var(--faded); font-size: 14px; text-anchor: middle }
tspan { fill: var(--ink); font-weight: 700 }

@keyframes waver {
  20%, 30% { transform: rotate(calc(var(--way) * var(--sway))) }
  70%, 80% { transform: rotate(calc(var(--way) * var(--sway) * -1)) }
}

/* Scales that can't waver would seem to have settled, so they show a question mark. */
.doubt { display: none; fill: var(--ink); stroke: var(--paper); stroke-width: 8; paint-order: stroke; font-size: 30px; font-weight: 700 }

@media (prefers-reduced-motion: reduce) {
  :is(.lean-unsure, .lean-left_or_level) .doubt { display: inline }
}

@media (width < 44rem) {
  text { font-size: 17px }
}
