.trays { display: grid; grid-template-columns: repeat(auto-fit, minmax(min(14rem, 100%), 1fr)); gap: 0.6rem }

footer { display: flex; align-items: center; gap: 1rem; min-height: 2.75rem; margin-top: auto }
footer button { flex: none; min-height: 2.75rem; padding-inline: 1.25rem; font-size: 1rem; font-weight: 700 }
.outlook { flex: 1; margin: 0; color: var(--faded); line-height: 1.3 }
b { color: var(--ink) }
b.yes { color: var(--yes) }
b.no { color: var(--no) }
