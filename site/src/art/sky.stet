// The sky, whose sun crosses from left to right as the day's offers are made.
import math { pi }

// `daylight_used` is 0 at dawn and 1 at sunset.
pub view Sky(daylight_used: F64) {
  // At night the sun drops behind the far bank.
  live along = if daylight_used > 1.0 { 1.25 } else { daylight_used }

  <svg class="sky" aria-hidden="true">
    if daylight_used > 1.0 {
      for star in 1..=46 {
        <circle class="star" cx="{star * 37 % 100}%" cy={star * star * 7 % 95 + 4} r="1.2"/>
      }
      <svg x="42%" y="24"><path class="moon" d="M16 0A16 16 0 1 0 31 21 13 13 0 0 1 16 0Z"/></svg>
    }
    <circle
      class="sun"
      r="24"
      style.translate="{30.0 + 46.0 * @along}% {6.2 - 4.3 * (pi * @along).sin()}rem"
    />
  </svg>
}
