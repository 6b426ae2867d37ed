// How much of the day has gone, and how many stars are still to be had.
import ../rules/score { Stars }
import ../rules/visit { Visit }

pub view DayClock(visit: Visit) {
  live made = visit.offers_today().size

  <div class="clock">
    <h3>"Day {visit.day} · {@made.with_noun("offer", "offers")}"</h3>
    if visit.stage == :haggling {
      <StarRow stars={score.stars_for(visit, @made + 1)}/>
      <p>{deadline(visit, @made)}</p>
    }
  </div>
}

pub view StarRow(stars: Stars) {
  <svg class="stars" viewBox="0 0 72 24" role="img" aria-label="{stars} of 3 stars">
    for star in 0..3 {
      <path
        class.lit={star < stars}
        transform="translate({24 * star} 0)"
        d="M12 2l3.1 6.3 6.9 1-5 4.9 1.2 6.8-6.2-3.2L5.8 21 7 14.2 2 9.3l6.9-1Z"
      />
    }
  </svg>
}

fn deadline(visit: Visit, made: Int) -> Text {
  if visit.day > 1 { return "You've been here before, so take your time." }
  match score.stars_for(visit, made + 1) {
    3 => "Finish by noon, {offers_off(score.noon(visit) - made)}."
    2 => "Finish by sunset, {offers_off(score.sunset(visit) - made)}."
    else => "The traders stay all night, so take your time."
  }
}

fn offers_off(count: Int) -> Text { "{count.with_noun("offer", "offers")} from now" }
