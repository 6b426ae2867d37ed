svg {
  position: absolute;
  inset: 0;
  width: 100%;
  height: 100%;
  background: linear-gradient(#8fd0ea, #fdf0cf 50%);
  mask-image: linear-gradient(black 82%, transparent);
}

.ripples {
  stroke: #e4fff8;
  stroke-width: 2;
  stroke-linecap: round;
  stroke-dasharray: 46 110 14 70;
  opacity: 0.25;
}
