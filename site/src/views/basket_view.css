.basket-line {
  display: inline-flex;
  flex-wrap: wrap;
  gap: 0 0.4em;
  font-weight: 700;
  font-variant-numeric: tabular-nums;
}

.basket-line > span { display: inline-flex; align-items: center; gap: 0.1em }
.swap-line { display: inline-flex; align-items: center; gap: 0.35em }
