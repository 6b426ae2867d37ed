// How much of the day has gone, and how many stars are still to be had.
import ../rules/score { Stars }
import ../rules/sight { Sight }

pub view DayClock(sight: Sight) {
  live made = sight.offers_today().size

  <div class="clock">
    <h3>"Day {sight.day} · {@made.with_noun("offer", "offers")}"</h3>
    if sight.stage == :haggling {
      <StarRow stars={score.stars_for(sight, @made + 1)}/>
      <p>{deadline(sight, @made)}</p>
    }
  </div>
}

pub view StarRow(stars: Stars) {
  <svg class="stars" viewBox="0 0 72 24" role="img" aria-label="{stars} of 3 stars">
    for star in 0..3 {
      <path
        class.lit={star < stars}
        transform="translate({24 * star} 0)"
        d="M12 2l3.1 6.3 6.9 1-5 4.9 1.2 6.8-6.2-3.2L5.8 21 7 14.2 2 9.3l6.9-1Z"
      />
    }
  </svg>
}

fn deadline(sight: Sight, made: Int) -> Text {
  if sight.day > 1 { return "You've been here before, so take your time." }
  match score.stars_for(sight, made + 1) {
    3 => "Finish by noon, {offers_off(score.noon(sight) - made)}."
    2 => "Finish by sunset, {offers_off(score.sunset(sight) - made)}."
    else => "The traders stay all night, so take your time."
  }
}

fn offers_off(count: Int) -> Text { "{count.with_noun("offer", "offers")} from now" }
