/* Rocking the whole picture, and not a part of it, spares the browser from repainting the fruit. */
svg {
  display: block;
  width: 100%;
  overflow: visible;
  transform-origin: 50% 85%;
  animation: bob 3.4s ease-in-out calc(var(--berth, 0) * -1.3s) infinite alternate;
}

@keyframes bob {
  from { transform: translateY(-1px) rotate(-1.2deg) }
  to { transform: translateY(2px) rotate(1.2deg) }
}
