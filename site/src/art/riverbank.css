svg {
  position: absolute;
  width: 100%;
  height: 20.5rem;
  mask-image: linear-gradient(black 78%, transparent);
  filter: var(--daylight);
  transition: filter 2s;
}

.ripples {
  stroke: #e4fff8;
  stroke-width: 2;
  stroke-linecap: round;
  stroke-dasharray: 46 110 14 70;
  opacity: 0.25;
}
