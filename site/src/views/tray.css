.tray { min-width: 0; padding: 0.5rem; border-radius: 0.75rem; background: var(--straw) }
h3 { margin: 0 0 0.1rem; text-align: center }

.shelf { display: flex; align-items: center; gap: 0.2rem; touch-action: manipulation }
.step { flex: none; width: 1.75rem; min-width: 0; height: 1.75rem; min-height: 0; padding: 0; border-radius: 50%; background: var(--paper); box-shadow: 0 0 0 1px var(--line) }
output { flex: none; width: 1.3rem; font-weight: 700; font-size: 1.05rem; text-align: center }
output.short { color: var(--no) }
output.zero { color: var(--faded); font-weight: 400 }

/* The pieces overlap when there are too many to fit. */
.pieces { display: flex; flex: 1; min-width: 0; padding-inline: 0.4rem }
.piece { display: flex; flex: 0 1 1.6rem; justify-content: center; align-items: center; min-width: 0; height: 2.15rem; min-height: 0; padding: 0; background: none; font-size: 1.1rem }
.piece :global(svg) { max-width: none; pointer-events: none; opacity: 0.62; scale: 0.78; transition: 0.12s }
.piece.picked :global(svg) { opacity: 1; scale: 1.05; translate: 0 -2px; filter: drop-shadow(0 2px 1px #0005) }

@media (hover: hover) {
  .piece:is(:hover, :has(~ :hover)) :global(svg) { opacity: 1 }
}

@media (pointer: coarse) {
  .step { width: 2.25rem; height: 2.25rem }
  .piece { height: 2.6rem }
}
