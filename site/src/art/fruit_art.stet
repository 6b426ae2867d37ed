import ../rules/fruit { Fruit }

// Each fruit is drawn here once, 40 units across and centered on 0, for the whole page to use.
pub view FruitShapes() {
  <svg width="0" height="0" style.position="absolute" aria-hidden="true">
    <defs>
      <g id="shape-pineapple" stroke-linejoin="round" stroke-linecap="round">
        <path
          d="M-3-5-12-13-5-12-7-20-2-15 0-22 2-15 7-20 5-12 12-13 3-5Z"
          fill="#36a04f"
          stroke="#1c6b33"
        />
        <rect x="-11" y="-8" width="22" height="27" rx="10.5" fill="#fbbf2d" stroke="#a8620d"/>
        <path d="M-3-7 10 6M-9-3 9 14M-10 6 2 18M3-7-10 6M9-3-9 14M10 6-2 18" stroke="#d1830f"/>
      </g>
      <g id="shape-mango" stroke-linejoin="round" stroke-linecap="round">
        <path
          d="M4-13C17-13 20 3 10 12 3 19-9 19-15 14-19 10-13 7-11 0-9-7-5-13 4-13Z"
          fill="#ff8d2a"
          stroke="#b0420f"
        />
        <path d="M4-12C15-12 18 0 13 7 12-1 5-7-4-9-2-11 1-12 4-12Z" fill="#ee4b35"/>
        <path d="M-6 0Q-7 5-10 9" fill="none" stroke="#ffd27d" stroke-width="2.5"/>
        <path d="M5-13Q-1-22-12-15-3-9 5-13Z" fill="#36a04f" stroke="#1c6b33"/>
      </g>
      <g id="shape-coconut" stroke-linecap="round">
        <circle cy="2" r="16" fill="#8d5a36" stroke="#4a2a14"/>
        <path
          d="M-12 0Q-12 8-6 13M-6 5Q-4 11 1 14M7 13Q11 10 12 5M-10-5-7-8"
          fill="none"
          stroke="#bd8a5c"
          stroke-width="1.4"
        />
        <path d="M0-6h.1M7-5h.1M3 1h.1" stroke="#3a1f0d" stroke-width="4.4"/>
      </g>
      <g id="shape-lime" stroke-linejoin="round" stroke-linecap="round" transform="rotate(-24 0 3)">
        <path
          d="M-19 3Q-19 0-15-1C-11-14 11-14 15-1Q19 0 19 3T15 7C11 20-11 20-15 7Q-19 6-19 3Z"
          fill="#8fce35"
          stroke="#3f7a17"
        />
        <path d="M-9-1Q-5-6 2-6" fill="none" stroke="#dcf6a4" stroke-width="2.5"/>
        <path d="M8 7h.1M3 10h.1M10 2h.1" stroke="#5c9c1f" stroke-width="1.6"/>
      </g>
      <g id="shape-mangosteen" stroke-linejoin="round" stroke-linecap="round">
        <ellipse cy="4" rx="16" ry="14.5" fill="#7c2d73" stroke="#41123d"/>
        <path d="M-11 4Q-11 10-6 13" fill="none" stroke="#b96bb0" stroke-width="2.5"/>
        <path
          d="M0-12C-7-15-14-9-11-4Q-8-3-5-6C-5 1 5 1 5-6Q8-3 11-4C14-9 7-15 0-12Z"
          fill="#9cc24a"
          stroke="#4c7020"
        />
        <path d="M0-10 2-17" stroke="#4c7020" stroke-width="3.5"/>
      </g>
    </defs>
  </svg>
}

pub view FruitIcon(fruit: Fruit) {
  <svg class="fruit-icon" viewBox="-21 -22 42 42" aria-hidden="true">
    <use href="#shape-{fruit.name}"/>
  </svg>
}
