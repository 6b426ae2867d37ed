<svg xmlns="http://www.w3.org/2000/svg" viewBox="-22 -23 44 44" stroke-linejoin="round">
  <path d="M-3-5-12-13-5-12-7-20-2-15 0-22 2-15 7-20 5-12 12-13 3-5Z" fill="#36a04f" stroke="#1c6b33"/>
  <rect x="-11" y="-8" width="22" height="27" rx="10.5" fill="#fbbf2d" stroke="#a8620d"/>
  <path d="M-3-7 10 6M-9-3 9 14M-10 6 2 18M3-7-10 6M9-3-9 14M10 6-2 18" stroke="#d1830f"/>
</svg>
