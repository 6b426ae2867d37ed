.moorings {
  position: relative;
  display: grid;
  grid-template-columns: repeat(var(--berths), minmax(0, 1fr));
  align-items: start;
  width: min(100% - 2rem, var(--berths) * 19rem, 84rem);
  margin-inline: auto;
  padding: 5.5rem 0 0.75rem;
}

.berth {
  position: relative;
  display: grid;
  grid-template-columns: minmax(0, 15rem);
  justify-content: center;
  justify-items: center;
  gap: 0.15rem;
  padding: 0 0.4rem;
  border-radius: 1rem;
  background: none;
}

.tag {
  padding: 0.15rem 0.55rem;
  border-radius: 1rem;
  background: #06343bcc;
  color: white;
  font-size: 0.85rem;
  line-height: 1.6;
  text-align: center;
  text-wrap: balance;
  transition: background 0.15s, color 0.15s;
}

.tag b { margin-right: 0.3em }
button:hover .tag { background: #17707a }
button[aria-pressed="true"] .tag { background: var(--paper); color: var(--ink); box-shadow: 0 0 0 3px var(--gold) }
.yours b { color: var(--gold) }

/* The traders face the player. */
button > :global(svg) { scale: -1 1 }

.bubble {
  position: absolute;
  top: -1.4rem;
  right: max(0.25rem, 50% - 6.5rem);
  padding: 0.25rem 0.75rem;
  border-radius: 1rem;
  background: var(--no);
  color: white;
  font-weight: 700;
  white-space: nowrap;
  transform-origin: 70% 120%;
  animation: pop 0.35s cubic-bezier(0.3, 1.8, 0.6, 1);
}

.bubble.yes { background: var(--yes) }

.bubble::after {
  content: "";
  position: absolute;
  top: calc(100% - 1px);
  right: 2rem;
  width: 0.8rem;
  height: 0.5rem;
  background: inherit;
  clip-path: polygon(0 0, 100% 0, 50% 100%);
}

@keyframes pop {
  from { scale: 0.3; opacity: 0 }
}

@media (width < 44rem) {
  /* The gap between the rows has room for an answer, even as it pops up. */
  .moorings { display: flex; flex-wrap: wrap; justify-content: center; width: calc(100% - 0.5rem); row-gap: 2rem; padding-top: 3.75rem }
  .berth { width: 33.3%; padding: 0 0.2rem }
  .tag { font-size: 0.75rem; padding-inline: 0.45rem }

  /* A long answer wraps down over its own boat, so that it stays in its berth and on the screen. */
  .bubble { max-width: calc(100% - 0.5rem); padding-inline: 0.5rem; font-size: 0.8rem; line-height: 1.2; white-space: normal }
}
