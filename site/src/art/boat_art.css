svg { display: block; width: 100%; overflow: visible }

.afloat {
  transform-origin: 120px 120px;
  animation: bob 3.4s ease-in-out calc(var(--berth, 0) * -1.3s) infinite alternate;
}

@keyframes bob {
  from { transform: translateY(-1px) rotate(-1.2deg) }
  to { transform: translateY(2px) rotate(1.2deg) }
}
