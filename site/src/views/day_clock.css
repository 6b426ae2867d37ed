.clock { display: grid; grid-template-columns: 1fr auto; align-items: center; gap: 0.15rem; margin-top: 0.4rem }
p { grid-column: 1 / -1; margin: 0; color: var(--faded); font-size: 0.85rem }
