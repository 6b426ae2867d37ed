.basket-line { font-weight: 700; font-variant-numeric: tabular-nums }
.basket-line > span { display: inline-flex; align-items: center; gap: 0.05em; margin-inline: 0.15em }
.swap-line { display: inline-flex; align-items: center; gap: 0.2em }
