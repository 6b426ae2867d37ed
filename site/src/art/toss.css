/* Each piece is as wide as a berth, so the player's boat is a whole number of widths away. */
.tossed {
  position: absolute;
  inset: 35% 0 auto;
  font-size: 1.3rem;
  text-align: center;
  opacity: 0;
  pointer-events: none;
  z-index: 1;
  animation: cross 0.7s linear calc(var(--turn) * 55ms);
}

.back { animation-direction: reverse }
.tossed > :global(svg) { display: inline; animation: rise 0.35s ease-out calc(var(--turn) * 55ms) 2 alternate }

@keyframes cross {
  from { opacity: 1; translate: calc(var(--berth) * -100%) }
  to { opacity: 1 }
}

@keyframes rise {
  to { translate: 0 -5.5rem; rotate: 140deg }
}

/* A phone's boats aren't in one row. */
@media (width < 44rem) {
  .tossed { display: none }
}
