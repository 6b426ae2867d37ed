// The scenery behind the boats. The far bank meets the water at y = 190.

const houses: List<(Int, Literal)> = [
  (90, "#c8553d"), (330, "#3f7f93"), (440, "#d98a3d"), (700, "#c8553d"), (1130, "#d98a3d"),
  (1250, "#8a5a9c"), (1500, "#3f7f93"),
]

const palms: List<(Int, F64)> = [
  (20, 1.0), (195, 1.1), (240, 0.8), (560, 0.95), (615, 0.7), (800, 0.75), (1030, 0.9), (1350, 1.1),
  (1400, 0.8), (1590, 1.0),
]

pub view Riverbank() {
  <svg viewBox="-1600 -10 4800 410" preserveAspectRatio="xMidYMid slice" aria-hidden="true">
    <linearGradient id="water" x2="0" y2="1">
      <stop offset="0" stop-color="#6cc9b8"/>
      <stop offset="0.6" stop-color="#1f8a8a"/>
      <stop offset="1" stop-color="#0d4f57"/>
    </linearGradient>
    <g id="land">
      <path d="M0 150Q130 95 280 135T560 128 900 132 1240 120 1600 150V192H0Z" fill="#8fc4a4"/>
      <path
        d="M0 165q40-32 90-8 50-28 110 0 60-30 130 0 70-26 140 0 60-30 120 0 50-24 120 0 60-28 130 0 70-24 140 0 60-30 120 0 60-26 130 0 60-30 130 0 60-26 120 0 60-28 120 8V192H0Z"
        fill="#4a9c6b"
      />
      <rect y="188" width="1600" height="232" fill="url(#water)"/>
      <Temple/>
      for i, palm in palms key i { <Palm x={palm.0} size={palm.1}/> }
      for i, house in houses key i { <StiltHouse x={house.0} roof={house.1}/> }
      <path class="ripples" d="M0 216H1600M-70 250H1600M-160 296H1600"/>
    </g>
    // A wide window sees the bank repeat, so that the horizon never moves.
    <use href="#land" x="-1599"/>
    <use href="#land" x="1599"/>
  </svg>
}

view StiltHouse(x: Int, roof: Literal) {
  <g transform="translate({x} 190)">
    <path d="M-30-12V6M-10-12V6M10-12V6M30-12V6M-42-11H42" stroke="#6d4a2f" stroke-width="3"/>
    <rect x="-33" y="-40" width="66" height="28" fill="#c99c68"/>
    <path d="M-45-38-26-60H26L45-38Z" fill={roof}/>
    <path d="M-24-32h12v11h-12ZM12-32h12v11H12ZM-5-32H5v20H-5Z" fill="#6d4a2f"/>
  </g>
}

view Palm(x: Int, size: F64) {
  <g transform="translate({x} 188) scale({size})">
    <path d="M0 0Q-2-45 10-80" fill="none" stroke="#85613c" stroke-width="5"/>
    <path
      d="M10-80Q-18-92-32-62-12-79 10-80-8-108-26-94-4-94 10-80 20-112 42-100 22-96 10-80 42-92 52-62 32-78 10-80 30-70 28-50 20-68 10-80-10-70-10-50-2-68 10-80Z"
      fill="#2a7d4f"
    />
  </g>
}

view Temple() {
  <g transform="translate(915 188)">
    <path d="M-40 0V-12H-32V-24H32V-12H40V0Z" fill="#f6ecd6"/>
    <path d="M-26-24Q-22-56-7-60L0-108 7-60Q22-56 26-24Z" fill="#eab63e"/>
    <path d="M-23-34H23M-8-60H8M-6-70H6" stroke="#c58c1d" stroke-width="2"/>
  </g>
}
