.river-map { width: min(44rem, 100vw - 1rem); max-width: none }

nav {
  position: relative;
  display: grid;
  grid-template: repeat(3, 7.25rem) / repeat(4, minmax(0, 1fr));
  border-radius: 0.9rem;
  background: #dcebc0;
  overflow: clip;
}

nav > svg { position: absolute; width: 100%; height: 100% }
path { fill: none; stroke: #6cc9b8; stroke-width: 18; vector-effect: non-scaling-stroke }

a {
  position: relative;
  display: grid;
  align-content: start;
  justify-items: center;
  gap: 0.2rem;
  padding: 1rem 0.4rem 0;
  color: var(--ink);
  font-size: 0.85rem;
  line-height: 1.1;
  text-align: center;
  text-decoration: none;
  outline-offset: -4px;
}

b {
  display: grid;
  place-items: center;
  width: 2.6rem;
  height: 2.6rem;
  border: 3px solid #7a4423;
  border-radius: 50%;
  background: var(--paper);
  font-size: 1.1rem;
  transition: scale 0.15s;
}

a:hover b { scale: 1.12 }
a[aria-current] b { background: var(--gold) }

/* However long the list under the river is, the buttons stay in sight. */
.has-list { padding-bottom: 0; scroll-padding-bottom: 7.5rem }
.has-list footer { position: sticky; bottom: 0; margin-top: 0; padding-block: 0.75rem; background: var(--paper) }

@media (width < 44rem) {
  a { padding-inline: 0.8rem; font-size: 0.72rem }
  path { stroke-width: 12 }
}
