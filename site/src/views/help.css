.help { width: min(34rem, 100vw - 1rem); max-width: none }
h2 { outline: none }
dl { display: block; margin: 0; font-size: 0.95rem }
dt { color: var(--ink); font-size: 1rem; font-weight: 700 }
dd { margin: 0 0 0.7rem; color: var(--faded) }
