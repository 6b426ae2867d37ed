.offer { outline: none }
.offer > header { gap: 0 }
h2 { flex: 1; outline: none; scroll-margin-block: 4rem 6rem }
header button { padding-inline: 0.45rem }

.mode { display: flex; align-items: center; gap: 0.75rem }
.mode small { color: var(--faded) }

/* A plan is drawn on blue paper, with a dashed edge, so that it can't pass for a real offer. */
.planning { --paper: var(--plan-paper); --straw: #d6e6f7; --line: #b3c9e2; --faded: #4a5d75; outline: 2px dashed var(--pencil); outline-offset: -7px }
.planning [aria-pressed="true"], .pencil { background: var(--pencil); color: white }

.trays { display: grid; grid-template-columns: repeat(auto-fit, minmax(min(14rem, 100%), 1fr)); gap: 0.6rem }
.recap { margin: 0; color: var(--faded); line-height: 1.4 }

/* The button stays in reach in a short window. */
footer {
  position: sticky;
  bottom: 0;
  display: flex;
  align-items: center;
  gap: 1rem;
  margin: auto 0 -0.5rem;
  padding-block: 0.35rem 0.5rem;
  background: var(--paper);
}

/* Whatever gets the focus is scrolled clear of the footer. */
.mode button, header button, .trays :global(button) { scroll-margin-bottom: 6rem }
.planning :global(button) { scroll-margin-bottom: 9rem }

footer button { flex: none; min-height: 2.75rem; padding-inline: 1.25rem; font-size: 1rem; font-weight: 700 }
footer .ghost { padding-inline: 0.5rem; font-weight: 400 }
.outlook { flex: 1; margin: 0; color: var(--faded); line-height: 1.3 }
b { color: var(--ink) }
b.yes { color: var(--yes) }
b.no { color: var(--no) }

@media (width < 44rem) {
  h2 { font-size: 1.2rem }
  footer { position: static }
  .planning footer { flex-wrap: wrap; justify-content: end; gap: 0.5rem }
  .planning .outlook { flex-basis: 100% }
}
