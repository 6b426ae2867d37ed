.plan { grid-column: 1 / -1; outline: none }
.plan > header { flex-wrap: wrap; justify-content: start; gap: 0.4rem 1rem }

p { margin: 0; color: var(--faded); line-height: 1.4 }
b { color: var(--ink) }
b.yes { color: var(--yes) }
b.no { color: var(--no) }

.total { flex: 1 1 14rem }

.first-offer { display: flex; flex-wrap: wrap; align-items: center; gap: 0.3rem 1rem }
.first-offer button { min-height: 2.75rem; padding-inline: 1.25rem; font-size: 1rem; font-weight: 700 }

.steps { display: grid; grid-template-columns: repeat(auto-fill, minmax(min(19rem, 100%), 1fr)); gap: 0.5rem; margin: 0; padding: 0; list-style: none }
.steps > :global(li:has(.blocked)) { border-color: var(--no); background: #fdeae0 }
.steps > :global(li:has(.idle)) { border-style: dashed; background: none }
.steps > :global(li:has(.open)) { box-shadow: 0 0 0 2px var(--pencil) }

.planned { display: grid; flex: 1; grid-template-columns: minmax(0, 1fr) auto; align-items: center; gap: 0.15rem; min-width: 0; padding-block: 0.3rem; font-size: 0.9rem }
.planned > p { grid-column: 1 }
.tools { display: grid; grid-area: 1 / 2 / span 3 }
.deal { display: flex; flex-wrap: wrap; align-items: center; gap: 0 0.5rem; color: var(--ink); font-size: 1rem }
